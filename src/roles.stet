// Decides which signatures must change, by following the need for a context up from the targets.
import graph
import ./callgraph { Call, CallGraph, Function }

// What the user asked for, by positions in the call graph.
pub data Goal { targets: List<Size>, entries: Set<Size> = Set() }

pub type Role =
  | untouched  // it isn't on the way to a target
  | gains      // it gets a context parameter
  | forwards   // it already receives a context, and passes that on
  | entry      // it keeps its signature, and passes a placeholder

pub type Obstacle =
  | pinned(function: Size)
  | entry_is_target(function: Size)
  | tied(changing: Size, fixed: Size)

pub data Blocked { obstacles: List<Obstacle> }

table role_of(is_needed: Bool, has_context: Bool, is_entry: Bool) -> Role {
  false | _     | _     => :untouched
  true  | true  | _     => :forwards
  true  | false | true  => :entry
  true  | false | false => :gains
}

// Whether a function that needs a context asks its callers for one. A pinned function doesn't, so
// that a refusal names the obstacles nearest to the targets, and nothing beyond them.
fn asks_callers(function: Function, is_entry: Bool) -> Bool {
  not is_entry and (function.has_context or function.pins.is_empty())
}

fn spreads_to_origins(code: CallGraph, goal: Goal, call: Call) -> Bool {
  asks_callers(code.functions[call.callee], goal.entries.has(call.callee))
}

// A caller that already passes a context only matters if it's one of that context's origins. It may
// have chosen one on purpose, such as context.Background().
fn spreads_to_caller(code: CallGraph, goal: Goal, call: Call) -> Bool {
  spreads_to_origins(code, goal, call) and not code.functions[call.callee].has_context
}

fn spreads_by_tie(code: CallGraph, goal: Goal, from: Size, to: Size) -> Bool {
  asks_callers(code.functions[from], goal.entries.has(from))
    and code.functions[from].has_context == code.functions[to].has_context
}

// For some functions, the others that need a context if they do.
type Implications = Map<Size, List<Size>>

fn implied_by(implied: Implications, id: Size) -> List<Size> { implied.get(id) else [] }

fn implications(code: CallGraph, goal: Goal) -> Implications {
  claim every call in code.calls {
    if spreads_to_caller(code, goal, call) { implied_by(result, call.callee).has(call.caller) }
  }

  claim every call in code.calls {
    if spreads_to_origins(code, goal, call) {
      call.origins.all(origin => implied_by(result, call.callee).has(origin))
    }
  }

  var implied: Implications = Map()
  for tie in code.ties {
    for (from, to) in [(tie.first, tie.second), (tie.second, tie.first)] {
      if spreads_by_tie(code, goal, from, to) { implied.get_or_insert(from, []).push(to) }
    }
  }

  for call in code.calls {
    if spreads_to_caller(code, goal, call) {
      implied.get_or_insert(call.callee, []).push(call.caller)
    }

    if spreads_to_origins(code, goal, call) {
      implied.get_or_insert(call.callee, []).extend(call.origins)
    }
  }

  implied
}

fn find_needed(code: CallGraph, goal: Goal) -> Set<Size> {
  claim every target in goal.targets { result.has(target) }
  claim every call in code.calls {
    if result.has(call.callee) and spreads_to_caller(code, goal, call) { result.has(call.caller) }
  }

  claim every call in code.calls {
    if result.has(call.callee) and spreads_to_origins(code, goal, call) {
      call.origins.all(origin => result.has(origin))
    }
  }

  implied = implications(code, goal)
  graph.reachable(goal.targets, id => implied_by(implied, id))
}

// Whether a tie would be broken because only its first end changes. If that end is pinned, the pin
// is what's reported.
fn is_torn(code: CallGraph, roles: [Role], changing: Size, fixed: Size) -> Bool {
  roles[changing] == :gains and code.functions[changing].pins.is_empty() and roles[fixed] != :gains
}

fn obstacles(code: CallGraph, goal: Goal, roles: [Role]) -> List<Obstacle> {
  claim if result.is_empty() {
    every target in goal.targets { roles[target] != :entry }
  }

  claim if result.is_empty() {
    every id, function in code.functions { roles[id] != :gains or function.pins.is_empty() }
  }

  claim if result.is_empty() {
    every tie in code.ties {
      not is_torn(code, roles, tie.first, tie.second)
        and not is_torn(code, roles, tie.second, tie.first)
    }
  }

  var found = List<Obstacle>()
  for target in goal.targets {
    if roles[target] == :entry { found.push(:entry_is_target(target)) }
  }

  for id, function in code.functions {
    if roles[id] == :gains and not function.pins.is_empty() { found.push(:pinned(id)) }
  }

  for tie in code.ties {
    if is_torn(code, roles, tie.first, tie.second) { found.push(:tied(tie.first, tie.second)) }
    if is_torn(code, roles, tie.second, tie.first) { found.push(:tied(tie.second, tie.first)) }
  }

  found
}

// Only a function that has no context, no pin and isn't an entry point gains a parameter.
spec fn suits(role: Role, function: Function, is_entry: Bool) -> Bool {
  match role {
    :untouched => true
    :gains => not function.has_context and function.pins.is_empty() and not is_entry
    :forwards => function.has_context
    :entry => is_entry and not function.has_context
  }
}

// The plan deals with a caller that would otherwise lack an argument, and with each function that
// the call's context comes from.
spec fn covers(goal: Goal, roles: [Role], call: Call) -> Bool {
  is_followed = roles[call.callee] != :untouched and not goal.entries.has(call.callee)
  (roles[call.callee] != :gains or roles[call.caller] != :untouched)
    and (not is_followed or call.origins.all(origin => roles[origin] != :untouched))
}

pub spec fn are_sound(code: CallGraph, goal: Goal, roles: [Role]) -> Bool {
  roles.size == code.functions.size
    and (every id, function in code.functions { suits(roles[id], function, goal.entries.has(id)) })
    and (every target in goal.targets {
      target < roles.size and roles[target] is :gains | :forwards
    })
    and (every call in code.calls { covers(goal, roles, call) })
    and (every tie in code.ties {
      (roles[tie.first] == :gains) == (roles[tie.second] == :gains)
    })
}

// Returns each function's role, or fails with everything that's in the way.
pub fn assign(code: CallGraph, goal: Goal) -> List<Role> {
  require goal.targets.all(target => target < code.functions.size)
  claim if succeeds { are_sound(code, goal, result) }

  needed = find_needed(code, goal)
  roles = List.filled_by(code.functions.size, id => {
    role_of(needed.has(id), code.functions[id].has_context, goal.entries.has(id))
  })

  found = obstacles(code, goal, roles)
  if not found.is_empty() { fail Blocked { obstacles: found } }
  roles
}
