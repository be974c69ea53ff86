// Decides which signatures must change, by following the need for a context up from the targets.
import graph
import ./callgraph { Call, CallGraph, Function }
import ./links { Link, are_among }

// What the user asked for, by positions in the call graph.
pub data Goal { targets: List<Size>, entries: Set<Size> = Set() }

pub type Role =
  | untouched  // it isn't on the way to a target
  | gains      // it gets a context parameter
  | forwards   // it already receives a context, and passes that on
  | entry      // it keeps its signature, and passes a placeholder

pub type Obstacle =
  | pinned(function: Size)
  | entry_is_target(function: Size)
  | tied(changing: Size, fixed: Size)

pub data Blocked { obstacles: List<Obstacle> }

table role_of(is_needed: Bool, has_context: Bool, is_entry: Bool) -> Role {
  false | _     | _     => :untouched
  true  | true  | _     => :forwards
  true  | false | true  => :entry
  true  | false | false => :gains
}

// Whether a function that needs a context asks its callers for one. A pinned function doesn't, so
// that a refusal names the obstacles nearest to the targets, and nothing beyond them.
fn asks_callers(function: Function, is_entry: Bool) -> Bool {
  not is_entry and (function.has_context or function.pins.is_empty())
}

fn spreads_to_origins(code: CallGraph, goal: Goal, call: Call) -> Bool {
  asks_callers(code.functions[call.callee], goal.entries.has(call.callee))
}

// A caller that already passes a context only matters if it's one of that context's origins. It may
// have chosen one on purpose, such as context.Background().
fn spreads_to_caller(code: CallGraph, goal: Goal, call: Call) -> Bool {
  spreads_to_origins(code, goal, call) and not code.functions[call.callee].has_context
}

fn spreads_by_tie(code: CallGraph, goal: Goal, from: Size, to: Size) -> Bool {
  asks_callers(code.functions[from], goal.entries.has(from))
    and code.functions[from].has_context == code.functions[to].has_context
}

// Each link leads from a function to one that needs a context if that does.
pub fn implications(code: CallGraph, goal: Goal) -> List<Link> {
  claim are_among(result, code.functions.size)
  claim every call in code.calls {
    if spreads_to_caller(code, goal, call) {
      result.has(Link { from: call.callee, to: call.caller })
    }
  }

  claim every call in code.calls {
    if spreads_to_origins(code, goal, call) {
      every origin in call.origins { result.has(Link { from: call.callee, to: origin }) }
    }
  }

  claim every tie in code.ties {
    if spreads_by_tie(code, goal, tie.first, tie.second) {
      result.has(Link { from: tie.first, to: tie.second })
    }
  }

  claim every tie in code.ties {
    if spreads_by_tie(code, goal, tie.second, tie.first) {
      result.has(Link { from: tie.second, to: tie.first })
    }
  }

  claim every link in result { is_forced(code, goal, link) }

  var found = List<Link>()
  for tie in code.ties {
    if spreads_by_tie(code, goal, tie.first, tie.second) {
      found.push(Link { from: tie.first, to: tie.second })
    }

    if spreads_by_tie(code, goal, tie.second, tie.first) {
      found.push(Link { from: tie.second, to: tie.first })
    }
  }

  for call in code.calls {
    if spreads_to_caller(code, goal, call) {
      found.push(Link { from: call.callee, to: call.caller })
    }

    if spreads_to_origins(code, goal, call) {
      found.extend(call.origins.map(origin => Link { from: call.callee, to: origin }))
    }
  }

  found
}

// Whether every sound plan that involves the link's start involves its end too.
spec fn is_forced(code: CallGraph, goal: Goal, link: Link) -> Bool {
  link.from < code.functions.size and link.to < code.functions.size and every roles: List<Role> {
    if are_sound(code, goal, roles) and roles[link.from] != :untouched {
      roles[link.to] != :untouched
    }
  }
}

pub fn find_needed(code: CallGraph, goal: Goal) -> Set<Size> {
  proved require goal.targets.all(target => target < code.functions.size)
  claim every target in goal.targets { result.has(target) }
  claim every call in code.calls {
    if result.has(call.callee) and spreads_to_caller(code, goal, call) { result.has(call.caller) }
  }

  claim every call in code.calls {
    if result.has(call.callee) and spreads_to_origins(code, goal, call) {
      call.origins.all(origin => result.has(origin))
    }
  }

  claim every tie in code.ties {
    if result.has(tie.first) and spreads_by_tie(code, goal, tie.first, tie.second) {
      result.has(tie.second)
    }
  }

  claim every tie in code.ties {
    if result.has(tie.second) and spreads_by_tie(code, goal, tie.second, tie.first) {
      result.has(tie.first)
    }
  }

  claim is_traced(code, goal, result.keys())

  implied = links.successors(implications(code, goal), code.functions.size)
  graph.reachable(goal.targets, id => implied.get(id) else [])
}

// Each is a target, or is forced by an earlier one.
spec fn is_traced(code: CallGraph, goal: Goal, needed: [Size]) -> Bool {
  every at, id in needed {
    goal.targets.has(id) or any earlier in 0..at {
      is_forced(code, goal, Link { from: needed[earlier], to: id })
    }
  }
}

proof fn is_unavoidable(code: CallGraph, goal: Goal, needed: [Size], other: [Role], count: Size) {
  require is_traced(code, goal, needed), are_sound(code, goal, other), count <= needed.size
  claim every at in 0..count { needed[at] < other.size and other[needed[at]] != :untouched }

  if count > 0 { is_unavoidable(code, goal, needed, other, count - 1) }
}

// Whether a tie would be broken because only its first end changes. If that end is pinned, the pin
// is what's reported.
fn is_torn(code: CallGraph, roles: [Role], changing: Size, fixed: Size) -> Bool {
  roles[changing] == :gains and code.functions[changing].pins.is_empty() and roles[fixed] != :gains
}

fn obstacles(code: CallGraph, goal: Goal, roles: [Role]) -> List<Obstacle> {
  claim result.is_empty()
    == ((every target in goal.targets { roles[target] != :entry })
      and (every id, function in code.functions { roles[id] != :gains or function.pins.is_empty() })
      and (every tie in code.ties {
        not is_torn(code, roles, tie.first, tie.second)
          and not is_torn(code, roles, tie.second, tie.first)
      }))

  var found = List<Obstacle>()
  for target in goal.targets {
    if roles[target] == :entry { found.push(:entry_is_target(target)) }
  }

  for id, function in code.functions {
    if roles[id] == :gains and not function.pins.is_empty() { found.push(:pinned(id)) }
  }

  for tie in code.ties {
    if is_torn(code, roles, tie.first, tie.second) { found.push(:tied(tie.first, tie.second)) }
    if is_torn(code, roles, tie.second, tie.first) { found.push(:tied(tie.second, tie.first)) }
  }

  found
}

// Only a function that has no context, no pin and isn't an entry point gains a parameter.
spec fn suits(role: Role, function: Function, is_entry: Bool) -> Bool {
  match role {
    :untouched => true
    :gains => not function.has_context and function.pins.is_empty() and not is_entry
    :forwards => function.has_context
    :entry => is_entry and not function.has_context
  }
}

// The plan deals with a caller that would otherwise lack an argument, and with each function that
// the call's context comes from.
spec fn covers(goal: Goal, roles: [Role], call: Call) -> Bool {
  is_followed = roles[call.callee] != :untouched and not goal.entries.has(call.callee)
  (roles[call.callee] != :gains or roles[call.caller] != :untouched)
    and (not is_followed or call.origins.all(origin => roles[origin] != :untouched))
}

// Tied functions gain a parameter together. If they have one already, a context that's passed to
// either may end up in the other.
spec fn keeps_tie(code: CallGraph, goal: Goal, roles: [Role], from: Size, to: Size) -> Bool {
  match roles[from] {
    :gains => roles[to] == :gains
    :forwards =>
      goal.entries.has(from) or not code.functions[to].has_context or roles[to] == :forwards
    :entry | :untouched => true
  }
}

// What any plan has to do, however it's made.
pub spec fn are_sound(code: CallGraph, goal: Goal, roles: [Role]) -> Bool {
  roles.size == code.functions.size
    and (every id, function in code.functions { suits(roles[id], function, goal.entries.has(id)) })
    and (every target in goal.targets {
      target < roles.size and roles[target] is :gains | :forwards
    })
    and (every call in code.calls { covers(goal, roles, call) })
    and (every tie in code.ties {
      keeps_tie(code, goal, roles, tie.first, tie.second)
        and keeps_tie(code, goal, roles, tie.second, tie.first)
    })
}

// No sound plan could leave out a function that this one involves.
pub spec fn are_least(code: CallGraph, goal: Goal, roles: [Role]) -> Bool {
  roles.size == code.functions.size and every other: List<Role> {
    if are_sound(code, goal, other) {
      every id, role in roles { role == :untouched or other[id] == role }
    }
  }
}

pub spec fn is_hopeless(code: CallGraph, goal: Goal) -> Bool {
  every roles: List<Role> { not are_sound(code, goal, roles) }
}

// Returns each function's role, or fails with everything that's in the way.
pub fn assign(code: CallGraph, goal: Goal) -> List<Role> {
  require goal.targets.all(target => target < code.functions.size)
  claim if succeeds {
    are_sound(code, goal, result) and are_least(code, goal, result)
  }

  claim if fails { is_hopeless(code, goal) }

  needed = find_needed(code, goal)
  roles = List.filled_by(code.functions.size, id => {
    role_of(needed.has(id), code.functions[id].has_context, goal.entries.has(id))
  })

  prove every other: List<Role> {
    if are_sound(code, goal, other) {
      every id, role in roles { role == :untouched or other[id] == role }
    }
  } by {
    is_unavoidable(code, goal, needed.keys(), other, needed.size)
  }

  found = obstacles(code, goal, roles)
  if not found.is_empty() { fail Blocked { obstacles: found } }
  roles
}
