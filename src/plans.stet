// Puts the changes in order, and says what each call passes once a stage has been applied.
//
// Callees change before their callers. So a stage only has to edit its own functions and the calls
// to them, and a caller whose turn hasn't come passes a placeholder.
import graph
import ./callgraph { Call, CallGraph }
import ./roles { Goal, Role }

pub type StageSize = Int where it >= 1

// Functions that have to change together, because they share an interface or a recursion.
pub type Group = List<Size>

pub type Plan {
  pub readonly code: CallGraph,
  pub readonly roles: List<Role>,
  pub readonly stages: List<List<Group>>,
  pub readonly stage_of: List<Size>,  // by function. It only matters for those that change.
}

// What a call passes for the parameter that its callee may have gained.
pub type Argument = nothing | placeholder | context

// A function that already has a context only changes if it has placeholders to replace.
table changes(role: Role, has_placeholder: Bool) -> Bool {
  :gains    | _    => true
  :forwards | true => true
  _         | _    => false
}

// Returns the groups, with callees first. Untouched functions are each alone in theirs.
fn find_groups(code: CallGraph, roles: [Role]) -> List<List<Int>> {
  var edges = code.calls.map(call => (Int(call.caller), Int(call.callee)))
  for tie in code.ties {
    edges.push((tie.first, tie.second))
    edges.push((tie.second, tie.first))
  }

  edges.retain(((from, to)) => roles[from] != :untouched and roles[to] != :untouched)
  waits_for = graph.Graph.from_edges(code.functions.size, edges)
    else panic("a module has fewer than 2^30 calls")
  waits_for.strongly_connected_components().to_lists()
}

// Fills each stage with as many of the next groups as fit.
fn pack(code: CallGraph, roles: [Role], size: StageSize) -> (List<List<Group>>, List<Size>) {
  var stages = List<List<Group>>(), stage = List<Group>(), filled = 0
  var stage_of = List.filled(code.functions.size, Size(0))
  for members in find_groups(code, roles) {
    ids = members.map(id => Size(id))
    group = ids.filter(id => changes(roles[id], code.functions[id].has_placeholder)).sorted()
    if not group.is_empty() {
      if filled > 0 and group.size > size - filled {
        stages.push(replace(edit stage, []))
        filled = 0
      }

      filled += group.size
      stage.push(group)
    }

    for id in ids { stage_of[id] = stages.size }
  }

  if not stage.is_empty() { stages.push(stage) }
  (stages, stage_of)
}

pub fn Plan.new(code: CallGraph, goal: Goal, size: StageSize) -> Plan {
  require goal.targets.all(target => target < code.functions.size)

  assigned = roles.assign(code, goal)
  (stages, stage_of) = pack(code, assigned, size)
  Plan { code, roles: assigned, stages, stage_of }
}

// The position in `stages` of the one that changes this function's signature or its placeholders.
pub fn Plan.stage_changing(self, function: Size) -> Size? {
  if not changes(@roles[function], @code.functions[function].has_placeholder) { return none }
  @stage_of[function]
}

// In these methods, `done` is how many stages have been applied.

// Whether the function has its new parameter yet.
pub fn Plan.has_gained(self, function: Size, done: Size) -> Bool {
  @roles[function] == :gains and @stage_of[function] < done
}

// Whether the placeholders that the function had before the plan have been replaced yet.
pub fn Plan.has_replaced(self, function: Size, done: Size) -> Bool {
  @roles[function] is :gains | :forwards and @stage_of[function] < done
}

pub fn Plan.argument(self, call: Call, done: Size) -> Argument {
  if not @has_gained(call.callee, done) { return :nothing }
  if @code.functions[call.caller].has_context or @has_gained(call.caller, done) {
    :context
  } else {
    :placeholder
  }
}
