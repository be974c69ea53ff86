// Decides which signatures must change, by following the need for a context up from the targets.
import graph
import ./callgraph { CallGraph, Function }

// What the user asked for, by positions in the call graph.
pub data Goal { targets: List<Size>, entries: Set<Size> = Set() }

pub type Role =
  | untouched  // it isn't on the way to a target
  | gains      // it gets a context parameter
  | forwards   // it already receives a context, and passes that on
  | entry      // it keeps its signature, and passes a placeholder

pub type Obstacle =
  | pinned(function: Size)
  | entry_is_target(function: Size)
  | tied(changing: Size, fixed: Size)

pub data Blocked { obstacles: List<Obstacle> }

table role_of(is_needed: Bool, has_context: Bool, is_entry: Bool) -> Role {
  false | _     | _     => :untouched
  true  | true  | _     => :forwards
  true  | false | true  => :entry
  true  | false | false => :gains
}

// Whether a function that needs a context asks its callers for one. A pinned function doesn't, so
// that a refusal names the obstacles nearest to the targets, and nothing beyond them.
fn asks_callers(function: Function, is_entry: Bool) -> Bool {
  not is_entry and (function.has_context or function.pins.is_empty())
}

// A caller with no context and no placeholder, that calls a function which already takes a context,
// has chosen one on purpose, such as context.Background().
fn has_chosen_a_context(caller: Function, callee: Function) -> Bool {
  callee.has_context and not caller.has_context and not caller.has_placeholder
}

// Each pair (a, b) says that if a needs a context, so does b.
fn implications(code: CallGraph, goal: Goal) -> List<(Int, Int)> {
  var pairs = List<(Int, Int)>()
  for call in code.calls {
    callee = code.functions[call.callee]
    if asks_callers(callee, goal.entries.has(call.callee))
        and not has_chosen_a_context(code.functions[call.caller], callee) {
      pairs.push((call.callee, call.caller))
    }
  }

  for tie in code.ties {
    first = code.functions[tie.first]
    second = code.functions[tie.second]
    if first.has_context != second.has_context { continue }
    if asks_callers(first, goal.entries.has(tie.first)) { pairs.push((tie.first, tie.second)) }
    if asks_callers(second, goal.entries.has(tie.second)) { pairs.push((tie.second, tie.first)) }
  }

  pairs
}

fn obstacles(code: CallGraph, goal: Goal, roles: [Role]) -> List<Obstacle> {
  var found = List<Obstacle>()
  for target in goal.targets {
    if roles[target] == :entry { found.push(:entry_is_target(target)) }
  }

  for id, function in code.functions {
    if roles[id] == :gains and not function.pins.is_empty() { found.push(:pinned(id)) }
  }

  for tie in code.ties {
    for (changing, fixed) in [(tie.first, tie.second), (tie.second, tie.first)] {
      is_changing = roles[changing] == :gains and code.functions[changing].pins.is_empty()
      if is_changing and roles[fixed] != :gains { found.push(:tied(changing, fixed)) }
    }
  }

  found
}

// Returns each function's role, or fails with everything that's in the way.
pub fn assign(code: CallGraph, goal: Goal) -> List<Role> {
  require goal.targets.all(target => target < code.functions.size)

  needs = graph.Graph.from_edges(code.functions.size, implications(code, goal))
    else panic("a module has fewer than 2^30 calls")
  is_needed = needs.reached(goal.targets.map(target => Int(target)))

  roles = List.filled_by(code.functions.size, id => {
    role_of(is_needed[id], code.functions[id].has_context, goal.entries.has(id))
  })

  found = obstacles(code, goal, roles)
  if not found.is_empty() { fail Blocked { obstacles: found } }
  roles
}
