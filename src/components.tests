import graph

type Node = Int where 0 <= it < 8

fn links_of(pairs: [(Node, Node)]) -> List<Link> { pairs.map(((from, to)) => Link { from, to }) }

test "a circle is one component, and comes after what it leads to" {
  expect label(links_of([(0, 1), (1, 2), (2, 1), (2, 3)]), 5) == [2, 1, 1, 0, 3]
  expect label([], 0) == []
}

test "components are numbered as the library does it" (pairs: List<(Node, Node)>) {
  whole = graph.Graph.from_edges(8, pairs.map(((from, to)) => (Int(from), Int(to))))
    else panic("they're all nodes")
  expected = whole.strongly_connected_components().labels
  expect label(links_of(pairs), 8) == expected.map(component => Size(component))
}

test "a long chain needs no deep stack, even if it's a circle" {
  count = 200_000
  chain = List.filled_by(count - 1, node => Link { from: node, to: node + 1 })
  expect label(chain, count)[0] == count - 1
  expect label(chain + [Link { from: count - 1, to: 0 }], count).all(component => component == 0)
}
