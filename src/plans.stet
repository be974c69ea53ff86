// Puts the changes in order, and says what each call passes once a stage has been applied.
//
// Callees change before their callers. So a stage only has to edit its own functions and the calls
// to them, and a caller whose turn hasn't come passes a placeholder.
import ./callgraph { Call, CallGraph }
import ./groups { are_inseparable, is_in_order, share_a_recursion }
import ./roles { Goal, Role, are_least, are_sound, is_hopeless }

pub type StageSize = Int where it >= 1

// Functions that have to change together, because they share an interface or a recursion.
pub type Group = List<Size>

pub type Plan {
  pub readonly code: CallGraph,
  pub readonly goal: Goal,
  pub readonly size: StageSize,
  pub readonly roles: List<Role>,
  pub readonly stages: List<List<Group>>,
  pub readonly stage_of: List<Size>,  // by function. It only matters for those that change.
  pub readonly entries_pass_variables: Bool = false,
}
  claim are_sound(@code, @goal, @roles)
  claim are_least(@code, @goal, @roles)
  claim is_in_order(@code, @roles, @stage_of)
  claim are_packed(@stages, @size)

  // The stages list each change, where `stage_of` has it, and nothing else.
  claim every id, function in @code.functions {
    if changes(@roles[id], function.has_placeholder) {
      @stage_of[id] < @stages.size and @stages[@stage_of[id]].any(group => group.has(id))
    }
  }

  claim every at, stage in @stages {
    every group in stage {
      is_one_group(@code, @roles, group) and every id in group { @stage_of[id] == at }
    }
  }

// What a call passes for the parameter that its callee may have gained.
pub type Argument = nothing | placeholder | context

// A function that already has a context only changes if it has placeholders to replace.
table changes(role: Role, has_placeholder: Bool) -> Bool {
  :gains    | _    => true
  :forwards | true => true
  _         | _    => false
}

spec fn is_one_group(code: CallGraph, roles: [Role], group: Group) -> Bool {
  roles.size == code.functions.size and every id in group {
    id < roles.size
      and changes(roles[id], code.functions[id].has_placeholder)
      and every other in group { are_inseparable(code, roles, id, other) }
  }
}

spec fn change_count(stage: [Group]) -> Int { stage.sum(group => group.size) }

// Only a stage of one group is too large, and a stage only ends when the next group doesn't fit.
spec fn are_packed(stages: [List<Group>], size: StageSize) -> Bool {
  every at, stage in stages {
    stage.size > 0
      and stage[0].size > 0
      and (stage.size == 1 or change_count(stage) <= size)
      and (at == 0 or change_count(stages[at - 1]) + stage[0].size > size)
  }
}

// For each group, the functions in it that change. There may be none.
fn changing_members(code: CallGraph, roles: [Role], group_of: [Size]) -> List<Group> {
  proved require roles.size == code.functions.size and group_of.size == roles.size
  claim every group in group_of { group < result.size }
  claim every id, function in code.functions {
    not changes(roles[id], function.has_placeholder) or result[group_of[id]].has(id)
  }

  claim every at, group in result {
    every id in group {
      id < roles.size
        and changes(roles[id], code.functions[id].has_placeholder)
        and group_of[id] == at
    }
  }

  var members = List.filled(if group_of.max() is some(last) { last + 1 } else { 0 }, Group())
  for id, function in code.functions {
    if changes(roles[id], function.has_placeholder) { members[group_of[id]].push(id) }
  }

  members
}

// Fills each stage with as many of the next groups as fit. Also returns each group's stage.
fn pack(all: [Group], size: StageSize) -> (List<List<Group>>, List<Size>) {
  claim result.1.size == all.size
  claim every at, stage in result.1 {
    every earlier in 0..at { result.1[earlier] <= stage }
  }

  claim every at, group in all {
    group.is_empty() or (result.1[at] < result.0.size and result.0[result.1[at]].has(group))
  }

  claim every number, stage in result.0 {
    every group in stage {
      any at in 0..all.size { all[at] == group and result.1[at] == number }
    }
  }

  claim are_packed(result.0, size)

  var stages = List<List<Group>>(), stage_of = List<Size>(), filled = 0
  for group in all {
    invariant if stages.last() is some(stage) { filled == change_count(stage) }

    if not group.is_empty() {
      if stages.is_empty() or group.size > size - filled {
        stages.push([])
        filled = 0
      }

      filled += group.size
      stages[stages.size - 1].push(group)
    }

    stage_of.push(max(stages.size - 1, 0))
  }

  (stages, stage_of)
}

pub fn Plan.new(code: CallGraph, goal: Goal, size: StageSize) -> Plan {
  require goal.targets.all(target => target < code.functions.size)
  claim if succeeds {
    result.code == code
      and result.goal == goal
      and result.size == size
      and not result.entries_pass_variables
  }

  claim if fails { is_hopeless(code, goal) }

  assigned = roles.assign(code, goal)
  group_of = groups.find(code, assigned)
  (stages, stage_of_group) = pack(changing_members(code, assigned, group_of), size)
  stage_of = group_of.map(group => stage_of_group[group])
  Plan { code, goal, size, roles: assigned, stages, stage_of }
}

// Has the entry points pass their own variables where they can. The roles and the stages are
// settled by then, so this can't affect what changes, or when.
pub fn Plan.pass_entry_variables(edit self) {
  claim @entries_pass_variables
  claim @roles == old @roles and @stages == old @stages and @stage_of == old @stage_of

  @entries_pass_variables = true
}

// The position in `stages` of the one that changes this function's signature or its placeholders.
pub fn Plan.stage_changing(self, function: Size) -> Size? {
  if not changes(@roles[function], @code.functions[function].has_placeholder) { return none }
  @stage_of[function]
}

// In these methods, `done` is how many stages have been applied.

// Whether the function has its new parameter yet.
pub fn Plan.has_gained(self, function: Size, done: Size) -> Bool {
  @roles[function] == :gains and @stage_of[function] < done
}

// Whether the placeholders that the function had before the plan have been replaced yet.
pub fn Plan.has_replaced(self, function: Size, done: Size) -> Bool {
  @roles[function] is :gains | :forwards and @stage_of[function] < done
}

pub fn Plan.argument(self, call: Call, done: Size) -> Argument {
  if not @has_gained(call.callee, done) { return :nothing }
  if @code.functions[call.caller].has_context or @has_gained(call.caller, done) {
    :context
  } else {
    :placeholder
  }
}

pub proof fn no_second_context(plan: Plan, function: Size, done: Size) {
  require function < plan.code.functions.size, plan.code.functions[function].has_context
  claim not plan.has_gained(function, done)
}

pub proof fn entry_points_keep_their_signatures(plan: Plan, function: Size, done: Size) {
  require function < plan.code.functions.size, plan.goal.entries.has(function)
  claim not plan.has_gained(function, done)
}

// A part of the module is left alone if it has no target, and doesn't call the rest, give it a
// context or share an interface with it.
pub proof fn unrelated_code_never_changes(plan: Plan, part: Set<Size>, done: Size) {
  require every target in plan.goal.targets { not part.has(target) }
  require every tie in plan.code.ties { part.has(tie.first) == part.has(tie.second) }
  require every call in plan.code.calls {
    part.has(call.callee)
      or (not part.has(call.caller) and every origin in call.origins { not part.has(origin) })
  }

  claim every id in 0..plan.code.functions.size {
    if part.has(id) {
      not plan.has_gained(id, done) and not plan.has_replaced(id, done)
    }
  }

  spec without = range_list(0, plan.roles.size).map(id => {
    if part.has(id) { Role.untouched } else { plan.roles[id] }
  })

  prove are_sound(plan.code, plan.goal, without)
}

pub proof fn ties_change_together(plan: Plan, done: Size) {
  claim every tie in plan.code.ties {
    plan.has_gained(tie.first, done) == plan.has_gained(tie.second, done)
  }
}

// However it passes through interfaces, callbacks and functions that don't change.
pub proof fn a_recursion_is_never_split(plan: Plan, first: Size, second: Size) {
  require first < plan.code.functions.size, second < plan.code.functions.size
  require share_a_recursion(plan.code, first, second)
  claim if plan.stage_changing(first) is some(stage)
      and plan.stage_changing(second) is some(other) {
    stage == other
  }
}

// If more functions change in a stage than were asked for, no order could have parted any two.
pub proof fn a_stage_keeps_to_its_size(plan: Plan, stage: Size, changed: Set<Size>) {
  require changed.size > plan.size
  require every id in changed {
    id < plan.code.functions.size and plan.stage_changing(id) == stage
  }

  claim every first in changed {
    every second in changed { are_inseparable(plan.code, plan.roles, first, second) }
  }

  spec listed = plan.stages[stage].flat_map(group => group)
  lists_its_groups(plan.stages[stage])
  pigeonhole(changed.keys(), id => id, listed)
}

proof fn lists_its_groups(stage: [Group]) {
  claim stage.flat_map(group => group).size == change_count(stage)
  claim every group in stage {
    every id in group { stage.flat_map(each => each).has(id) }
  }
}

// At every stage, a call has a new argument just if its callee has a new parameter. It only passes
// a context that its caller has, and only passes a placeholder if its caller has none.
pub proof fn calls_fit(plan: Plan, call: Call, done: Size) {
  require plan.code.calls.has(call)

  spec is_at_hand =
    plan.code.functions[call.caller].has_context or plan.has_gained(call.caller, done)
  claim (plan.argument(call, done) != :nothing) == plan.has_gained(call.callee, done)
  claim if plan.argument(call, done) == :context { is_at_hand }
  claim if plan.argument(call, done) == :placeholder { not is_at_hand }
}

pub proof fn the_last_stage_finishes_the_job(plan: Plan) {
  spec done = plan.stages.size
  claim every target in plan.goal.targets {
    plan.code.functions[target].has_context or plan.has_gained(target, done)
  }

  claim every call in plan.code.calls {
    if plan.argument(call, done) == :placeholder { plan.goal.entries.has(call.caller) }
  }

  // No placeholder is left in what's passed to a function on the way, unless an entry point has it
  // or takes it.
  claim every call in plan.code.calls {
    if plan.roles[call.callee] != :untouched and not plan.goal.entries.has(call.callee) {
      every origin in call.origins {
        not plan.code.functions[origin].has_placeholder
          or plan.has_replaced(origin, done)
          or plan.goal.entries.has(origin)
      }
    }
  }

  claim every id, function in plan.code.functions {
    if function.has_placeholder and plan.roles[id] != :untouched {
      plan.has_replaced(id, done) or plan.goal.entries.has(id)
    }
  }
}
