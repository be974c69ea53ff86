// Directed graphs, given as lists of links between numbered nodes.

pub data Link { from: Size, to: Size }

pub spec fn are_among(links: [Link], count: Size) -> Bool {
  every link in links { link.from < count and link.to < count }
}

// For each node, where its links lead, in the order that they were given.
pub fn successors(links: [Link], count: Size) -> List<List<Size>> {
  proved require are_among(links, count)
  claim result.size == count
  claim every link in links { result[link.from].has(link.to) }
  claim every from, nodes in result {
    every to in nodes { links.has(Link { from, to }) }
  }

  var found = List.filled(count, List<Size>())
  for link in links { found[link.from].push(link.to) }
  found
}

expect successors([Link { from: 0, to: 2 }, Link { from: 0, to: 1 }], 3) == [[2, 1], [], []]
