// Finds the functions that have to change together, and puts those groups in order.
import ./callgraph { CallGraph }
import ./components
import ./links { Link, are_among, leads_to, paths_descend }
import ./roles { Role }

// Who may run whom. An interface's method runs those that implement it.
spec fn runs(code: CallGraph) -> [Link] {
  code.calls.map(call => Link { from: call.caller, to: call.callee })
    + code.ties.map(tie => Link { from: tie.first, to: tie.second })
}

pub spec fn share_a_recursion(code: CallGraph, first: Size, second: Size) -> Bool {
  leads_to(runs(code), first, second) and leads_to(runs(code), second, first)
}

// This only binds two functions that are both on the way to a target.
spec fn comes_no_sooner(roles: [Role], turn_of: [Size], function: Size, other: Size) -> Bool {
  roles[function] == :untouched or roles[other] == :untouched or turn_of[other] <= turn_of[function]
}

// What any order of the changes has to keep to. No function comes before one that it calls or gives
// a context to, and those that share an interface or a recursion have the same turn.
pub spec fn is_in_order(code: CallGraph, roles: [Role], turn_of: [Size]) -> Bool {
  roles.size == code.functions.size
    and turn_of.size == code.functions.size
    and (every call in code.calls {
      comes_no_sooner(roles, turn_of, call.caller, call.callee)
        and every origin in call.origins { comes_no_sooner(roles, turn_of, origin, call.callee) }
    })
    and (every tie in code.ties {
      comes_no_sooner(roles, turn_of, tie.first, tie.second)
        and comes_no_sooner(roles, turn_of, tie.second, tie.first)
    })
    and every first in 0..turn_of.size {
      every second in 0..turn_of.size {
        if share_a_recursion(code, first, second) { turn_of[first] == turn_of[second] }
      }
    }
}

// Whether no order could give two functions different turns.
pub spec fn are_inseparable(code: CallGraph, roles: [Role], first: Size, second: Size) -> Bool {
  first < code.functions.size and second < code.functions.size and every turn_of: List<Size> {
    if is_in_order(code, roles, turn_of) { turn_of[first] == turn_of[second] }
  }
}

spec fn is_dependency(code: CallGraph, link: Link) -> Bool {
  (any call in code.calls {
    link.to == call.callee and (link.from == call.caller or call.origins.has(link.from))
  })
    or any tie in code.ties {
      link == Link { from: tie.first, to: tie.second }
        or link == Link { from: tie.second, to: tie.first }
    }
}

fn steps_in(code: CallGraph) -> List<Link> {
  claim result == runs(code)
  claim are_among(result, code.functions.size)

  var steps = List<Link>()
  for call in code.calls { steps.push(Link { from: call.caller, to: call.callee }) }
  for tie in code.ties { steps.push(Link { from: tie.first, to: tie.second }) }
  steps
}

// Links each function to those that it may have to wait for.
fn dependencies(code: CallGraph) -> List<Link> {
  claim are_among(result, code.functions.size)
  claim every call in code.calls { result.has(Link { from: call.caller, to: call.callee }) }
  claim every call in code.calls {
    every origin in call.origins { result.has(Link { from: origin, to: call.callee }) }
  }

  claim every tie in code.ties {
    result.has(Link { from: tie.first, to: tie.second })
      and result.has(Link { from: tie.second, to: tie.first })
  }

  claim every link in result { is_dependency(code, link) }

  var found = code.calls.map(call => Link { from: call.caller, to: call.callee })
  for call in code.calls {
    for origin in call.origins {
      if origin != call.caller { found.push(Link { from: origin, to: call.callee }) }
    }
  }

  for tie in code.ties {
    found.push(Link { from: tie.first, to: tie.second })
    found.push(Link { from: tie.second, to: tie.first })
  }

  found
}

// Numbers each function's group, with callees first. An untouched function only links others if
// it's part of their recursion.
pub fn find(code: CallGraph, roles: [Role]) -> List<Size> {
  proved require roles.size == code.functions.size
  claim is_in_order(code, roles, result)
  claim every first in 0..result.size {
    every second in 0..result.size {
      if result[first] == result[second] { are_inseparable(code, roles, first, second) }
    }
  }

  recursion_of = components.label(steps_in(code), roles.size)
  waits = dependencies(code).filter(link => {
    (roles[link.from] != :untouched and roles[link.to] != :untouched)
      or recursion_of[link.from] == recursion_of[link.to]
  })

  group_of = components.label(waits, roles.size)
  prove every first in 0..roles.size {
    every second in 0..roles.size {
      if share_a_recursion(code, first, second) { group_of[first] == group_of[second] }
    }
  } by {
    paths_descend(runs(code), recursion_of, group_of, first, second)
    paths_descend(runs(code), recursion_of, group_of, second, first)
  }

  prove every first in 0..roles.size {
    every second in 0..roles.size {
      if group_of[first] == group_of[second] { are_inseparable(code, roles, first, second) }
    }
  } by {
    circles_stay_whole(code, roles, waits, first, second)
  }

  group_of
}

proof fn circles_stay_whole(
  code: CallGraph,
  roles: [Role],
  waits: [Link],
  first: Size,
  second: Size,
) {
  require roles.size == code.functions.size,
    first < roles.size,
    second < roles.size,
    are_among(waits, roles.size)
  require every link in waits {
    (is_dependency(code, link) and roles[link.from] != :untouched and roles[link.to] != :untouched)
      or share_a_recursion(code, link.from, link.to)
  }

  require leads_to(waits, first, second), leads_to(waits, second, first)
  claim are_inseparable(code, roles, first, second)
  prove every turn_of: List<Size> {
    if is_in_order(code, roles, turn_of) { turn_of[first] == turn_of[second] }
  } by {
    paths_descend(waits, turn_of, turn_of, first, second)
    paths_descend(waits, turn_of, turn_of, second, first)
  }
}
