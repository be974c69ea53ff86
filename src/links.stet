// Directed graphs, given as lists of links between numbered nodes.

pub data Link { from: Size, to: Size }

pub spec fn are_among(links: [Link], count: Size) -> Bool {
  every link in links { link.from < count and link.to < count }
}

spec data Steps { count: Int }

spec fn leads_within(links: [Link], from: Size, to: Size, steps: Int) -> Bool {
  decreases max(steps, 0)

  from == to
    or (steps > 0 and any link in links {
      link.to == to and leads_within(links, from, link.from, steps - 1)
    })
}

// Whether there's a path, which may be empty.
pub spec fn leads_to(links: [Link], from: Size, to: Size) -> Bool {
  opaque
  any steps: Steps { leads_within(links, from, to, steps.count) }
}

// Whether no link leads to a higher rank.
pub spec fn never_climb(links: [Link], ranks: [Size]) -> Bool {
  are_among(links, ranks.size) and every link in links { ranks[link.to] <= ranks[link.from] }
}

// For each node, where its links lead, in the order that they were given.
pub fn successors(links: [Link], count: Size) -> List<List<Size>> {
  proved require are_among(links, count)
  claim result.size == count
  claim every link in links { result[link.from].has(link.to) }
  claim every from, nodes in result {
    every to in nodes { links.has(Link { from, to }) }
  }

  var found = List.filled(count, List<Size>())
  for link in links { found[link.from].push(link.to) }
  found
}

proof fn is_a_path(links: [Link], from: Size, to: Size, steps: Steps) {
  require leads_within(links, from, to, steps.count)
  claim leads_to(links, from, to)
}

pub proof fn leads_along(links: [Link], link: Link) {
  require links.has(link)
  claim leads_to(links, link.from, link.to)
  prove leads_within(links, link.from, link.from, 0)

  is_a_path(links, link.from, link.to, Steps { count: 1 })
}

proof fn goes_on(links: [Link], from: Size, link: Link) {
  require leads_to(links, from, link.from), links.has(link)
  claim leads_to(links, from, link.to)
  prove every steps: Steps {
    if leads_within(links, from, link.from, steps.count) { leads_to(links, from, link.to) }
  } by {
    is_a_path(links, from, link.to, Steps { count: max(steps.count, 0) + 1 })
  }
}

proof fn joins_within(links: [Link], from: Size, by_way_of: Size, to: Size, steps: Int) {
  require leads_to(links, from, by_way_of), leads_within(links, by_way_of, to, steps)
  claim leads_to(links, from, to)
  decreases max(steps, 0)
  prove every link in links {
    if steps > 0 and link.to == to and leads_within(links, by_way_of, link.from, steps - 1) {
      leads_to(links, from, to)
    }
  } by {
    joins_within(links, from, by_way_of, link.from, steps - 1)
    goes_on(links, from, link)
  }
}

pub proof fn paths_join(links: [Link], from: Size, by_way_of: Size, to: Size) {
  require leads_to(links, from, by_way_of), leads_to(links, by_way_of, to)
  claim leads_to(links, from, to)
  prove every steps: Steps {
    if leads_within(links, by_way_of, to, steps.count) { leads_to(links, from, to) }
  } by {
    joins_within(links, from, by_way_of, to, steps.count)
  }
}

// Whether one node is no higher than another, going by `ranks` and then by `tiebreaks`.
pub spec fn is_no_higher(ranks: [Size], tiebreaks: [Size], node: Size, other: Size) -> Bool {
  node < ranks.size
    and other < ranks.size
    and tiebreaks.size == ranks.size
    and ranks[node] <= ranks[other]
    and (ranks[node] < ranks[other] or tiebreaks[node] <= tiebreaks[other])
}

proof fn descends_within(
  links: [Link],
  ranks: [Size],
  tiebreaks: [Size],
  from: Size,
  to: Size,
  steps: Int,
) {
  require every link in links { is_no_higher(ranks, tiebreaks, link.to, link.from) }
  require leads_within(links, from, to, steps)
  claim from == to or is_no_higher(ranks, tiebreaks, to, from)
  decreases max(steps, 0)
  prove every link in links {
    if steps > 0 and link.to == to and leads_within(links, from, link.from, steps - 1) {
      is_no_higher(ranks, tiebreaks, to, from)
    }
  } by {
    descends_within(links, ranks, tiebreaks, from, link.from, steps - 1)
  }
}

// If no link climbs, then no path does.
pub proof fn paths_descend(links: [Link], ranks: [Size], tiebreaks: [Size], from: Size, to: Size) {
  require every link in links { is_no_higher(ranks, tiebreaks, link.to, link.from) }
  require leads_to(links, from, to)
  claim from == to or is_no_higher(ranks, tiebreaks, to, from)
  prove every steps: Steps {
    if leads_within(links, from, to, steps.count) {
      from == to or is_no_higher(ranks, tiebreaks, to, from)
    }
  } by {
    descends_within(links, ranks, tiebreaks, from, to, steps.count)
  }
}

expect successors([Link { from: 0, to: 2 }, Link { from: 0, to: 1 }], 3) == [[2, 1], [], []]
