// Finds a graph's strongly connected components, by the path-based search of Dijkstra and Gabow.
// lib/graph gives the same answer, but doesn't prove it, and the rules about stages rest on this.
import ./links { Link, are_among, leads_along, leads_to, never_climb, paths_join, successors }

type Mark = unseen | open(position: Size) | closed(component: Size)

// A link that hasn't been followed yet, from the open node at `position`.
data Pending { position: Size, to: Size }

// The open nodes are those that have been seen, but whose component isn't complete. `starts` cuts
// them into runs. A run's nodes all lead to each other, and to every later run.
type Search {
  links: ProofOnly<List<Link>>,
  successors: List<List<Size>>,
  marks: List<Mark>,
  open: List<Size> = [],
  starts: List<Size> = [],
  pending: List<Pending> = [],
  closed_count: Size = 0,
}
  claim @successors.size == @marks.size and are_among(@links, @marks.size)
  claim every link in @links { @successors[link.from].has(link.to) }
  claim every from, nodes in @successors {
    every to in nodes { @links.has(Link { from, to }) }
  }

  claim every at, node in @open { node < @marks.size and @marks[node] == :open(at) }
  claim every node, mark in @marks {
    match mark {
      :unseen => true
      :open(at) => at < @open.size and @open[at] == node
      :closed(component) => component < @closed_count
    }
  }

  claim @open.is_empty() or @starts.first() == 0
  claim every at, start in @starts {
    start < @open.size and every earlier in 0..at { @starts[earlier] < start }
  }

  claim every at, next in @pending {
    next.position < @open.size
      and @links.has(Link { from: @open[next.position], to: next.to })
      and every earlier in 0..at { @pending[earlier].position <= next.position }
  }

  // A link that has been followed never leads back to an earlier run, or on to a later component.
  claim every link in @links {
    match @marks[link.from] {
      :unseen => true
      :open(position) => @pending.has(Pending { position, to: link.to })
        or @marks[link.to] is :closed(_)
        or (@marks[link.to] is :open(other) and is_no_later(@starts, position, other))
      :closed(component) => @marks[link.to] is :closed(other) and other <= component
    }
  }

  claim every at, from in @open {
    every other, to in @open {
      if is_no_later(@starts, at, other) { leads_to(@links, from, to) }
    }
  }

  claim every from, mark in @marks {
    every to, other in @marks {
      if mark is :closed(_) and other == mark { leads_to(@links, from, to) }
    }
  }

// Whether one position's run is the same as another's, or comes before it.
spec fn is_no_later(starts: [Size], position: Size, other: Size) -> Bool {
  every start in starts { start > position or start <= other }
}

spec fn keeps_seen(before: [Mark], after: [Mark]) -> Bool {
  after.size == before.size
    and every node, mark in before { mark == :unseen or after[node] != :unseen }
}

// Begins a new run.
fn Search.enter(edit self, node: Size) {
  proved require node < @marks.size and @marks[node] == :unseen
  proved require every from in @open { leads_to(@links, from, node) }
  claim @links == old @links and @marks == (old @marks).with_item_at(node, :open(old @open.size))
  claim @starts == old @starts + [old @open.size]

  position = @open.size
  @marks[node] = :open(position)
  @open.push(node)
  @starts.push(position)
  @pending.extend(@successors[node].reversed().map(to => Pending { position, to }))
}

// Follows the newest link, which has to leave from the last run.
fn Search.follow(edit self) {
  proved require @pending.last() is some(next) and @starts.all(start => start <= next.position)
  claim @links == old @links and keeps_seen(old @marks, @marks)

  Pending { position, to } = @pending[@pending.size - 1]
  spec from = @open[position]
  proof leads_along(@links, Link { from, to })
  prove every node in @open { leads_to(@links, node, to) } by { paths_join(@links, node, from, to) }

  match @marks[to] {
    :unseen => {
      @enter(to)
      return
    }
    :open(other) => {
      // That closes a circle, so the runs that it passes through become one.
      prove every node in @open {
        every at, end in @open {
          if is_no_later(@starts, other, at) { leads_to(@links, node, end) }
        }
      } by {
        // Each node leads to `to`, which leads to its own run and to the later ones.
        paths_join(@links, node, to, end)
      }

      @starts.truncate(@starts.partition_point(start => start <= other))
    }
    :closed(_) => {}
  }

  _ = @pending.pop()
}

// Makes a component of the last run, whose links have all been followed.
fn Search.close(edit self) {
  proved require @starts.last() is some(start) and @pending.all(next => next.position < start)
  claim @links == old @links and keeps_seen(old @marks, @marks)

  start = @starts.pop() else panic("there's a run")
  for at in start..@open.size {
    invariant every node, mark in old @marks {
      @marks[node]
        == if mark is :open(position) and start <= position < at {
          :closed(@closed_count)
        } else {
          mark
        }
    }

    @marks[@open[at]] = :closed(@closed_count)
  }

  @open.truncate(start)
  @closed_count += 1
}

// Closes all that the root leads to.
fn Search.explore(edit self, root: Size) {
  proved require @open.is_empty() and root < @marks.size and @marks[root] == :unseen
  claim @links == old @links and keeps_seen(old @marks, @marks)
  claim @open.is_empty() and @marks[root] != :unseen

  @enter(root)
  while @starts.last() is some(start) {
    if @pending.last() is some(next) and next.position >= start { @follow() } else { @close() }
  }
}

// Numbers each node's component, from 0. A component comes after all those that it leads to.
pub fn label(links: [Link], count: Size) -> List<Size> {
  proved require are_among(links, count)
  claim result.size == count and never_climb(links, result)
  claim every from in 0..count {
    every to in 0..count {
      if result[from] == result[to] { leads_to(links, from, to) }
    }
  }

  var search = Search {
    links: proof_only(links),
    successors: successors(links, count),
    marks: List.filled(count, Mark.unseen),
  }

  for root in 0..count {
    if search.marks[root] == :unseen { search.explore(root) }
  }

  search.marks.map(mark => {
    :closed(component) = mark else panic("every node has been explored")
    component
  })
}
