import ./sketches { Id, Stroke, is_joined, sketch }

fn plan_for(strokes: [Stroke], size: StageSize) -> Plan {
  (code, goal) = sketch(strokes)
  Plan(code, goal, size)
}

test "callees change first, in stages of the size that was asked for" {
  expect plan_for([:chain(4)], 2).stages == [[[0], [1]], [[2], [3]], [[4]]]
}

test "a recursion stays in one stage, even one that's too large" {
  expect plan_for([:chain(4), :call(1, 3)], 2).stages == [[[0]], [[1, 2, 3]], [[4]]]
}

test "a recursion stays in one stage, even if some of its functions don't change" {
  ring: List<Stroke> = [:chain(3), :call(1, 3), :context(2), :placeholder(2)]
  expect plan_for(ring, 1).stages == [[[0]], [[1, 2]]]
  expect plan_for([:chain(4), :call(1, 4), :entry(3)], 1).stages == [[[0]], [[1, 2]]]
}

test "an interface changes with its implementations" {
  expect plan_for([:tie(1, 0), :tie(1, 2), :call(3, 1)], 1).stages == [[[0, 1, 2]], [[3]]]
}

test "a target that already has a context needs no stage" {
  expect plan_for([:chain(2), :context(0)], 1).stages.is_empty()
}

test "a call passes a placeholder until its caller's turn" {
  plan = plan_for([:chain(2)], 1)
  call = Call { caller: 2, callee: 1 }
  expect [0, 1, 2, 3].map(done => plan.argument(call, Size(done)))
    == [:nothing, :nothing, :placeholder, :context]
}

// Who may run whom. An interface's method runs those that implement it.
fn runs(code: CallGraph) -> List<(Size, Size)> {
  code.calls.map(call => (call.caller, call.callee)) + code.ties.map(tie => (tie.first, tie.second))
}

// The calls, contexts and ties among functions that need a context, and each step of any recursion.
fn waits(plan: Plan) -> List<(Size, Size)> {
  steps = runs(plan.code)
  links = steps
    + plan.code.ties.map(tie => (tie.second, tie.first))
    + plan.code.calls.flat_map(call => call.origins.map(origin => (origin, call.callee)))
  links.filter(((a, b)) => plan.roles[a] != :untouched and plan.roles[b] != :untouched)
    + steps.filter(((a, b)) => is_joined(steps, b, a))
}

test "a recursion changes in one stage, whatever its functions are like" (strokes: List<Stroke>) {
  ring: List<Stroke> = [:chain(4), :call(1, 4)]
  for some_strokes in strokes.chunks(6) {
    plan = plan_for(ring + some_strokes, 1) catch roles.Blocked(_) { continue }
    expect Set.of([1, 2, 3, 4].filter_map(id => plan.stage_changing(Size(id)))).size <= 1
  }
}

test "stages hold each change once, in order, in the smallest groups" (
  strokes: List<Stroke>,
  extra: Id,
) {
  size = 1 + extra / 2
  plan = plan_for(strokes, size) catch roles.Blocked(_) { return }

  var listed = List<(Size, Size, Group)>()
  for number, stage in plan.stages {
    expect stage.size == 1 or 0 < stage.sum(group => group.size) <= size
    for group in stage {
      for id in group { listed.push((id, number, group)) }
    }
  }

  for id, role in plan.roles {
    has_work = role == :gains or (role == :forwards and plan.code.functions[id].has_placeholder)
    expect listed.count(each => each.0 == id) == if has_work { 1 } else { 0 }
  }

  steps = waits(plan)
  for (a, stage, group) in listed {
    expect plan.stage_of[a] == stage
    for (b, other_stage, _) in listed {
      expect group.has(b) == (is_joined(steps, a, b) and is_joined(steps, b, a))
      if is_joined(steps, a, b) { expect other_stage <= stage }
    }
  }
}

test "at the end, only entry points pass placeholders" (strokes: List<Stroke>) {
  (code, goal) = sketch(strokes)
  plan = Plan(code, goal, 2) catch roles.Blocked(_) { return }
  for call in code.calls {
    if plan.argument(call, plan.stages.size) == :placeholder {
      expect goal.entries.has(call.caller)
    }
  }
}
