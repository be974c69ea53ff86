import ./sketches { Stroke, sketch }

// The roles of the first four functions.
fn roles_in(strokes: [Stroke]) -> List<Role> {
  (code, goal) = sketch(strokes)
  copy assign(code, goal)[..4]
}

test "the need climbs from a target to an entry point" {
  expect roles_in([:chain(3), :entry(2)]) == [:gains, :gains, :entry, :untouched]
}

test "a function that has a context passes it on" {
  expect roles_in([:chain(3), :context(1)]) == [:gains, :forwards, :untouched, :untouched]
}

test "a placeholder above a function that has a context is threaded too" {
  expect roles_in([:chain(3), :context(1), :placeholder(2)]) == [:gains, :forwards, :gains, :gains]
}

test "an interface changes all of its implementations, and their callers" {
  expect roles_in([:tie(1, 0), :tie(1, 2), :call(3, 2)]) == [:gains, :gains, :gains, :gains]
}

test "the nearest pinned function blocks the plan, unless it's an entry point" {
  expect roles_in([:chain(3), :pin(1), :pin(3)]) fails Blocked { obstacles: [:pinned(1)] }
  expect roles_in([:chain(3), :pin(1), :entry(1)]) == [:gains, :entry, :untouched, :untouched]
}

test "an entry point's signature is never forced to change" {
  expect roles_in([:entry(0)]) fails Blocked { obstacles: [:entry_is_target(0)] }
  expect roles_in([:tie(0, 1), :entry(1)]) fails Blocked { obstacles: [:tied(0, 1)] }
}

test "a tie never gives a function a second context" {
  expect roles_in([:tie(0, 1), :context(1)]) fails Blocked { obstacles: [:tied(0, 1)] }
}

// Marks functions until nothing changes, and ignores pins. Returns none if there can be no plan.
fn slow_roles(code: CallGraph, goal: Goal) -> List<Role>? {
  var needed = Set.of(goal.targets)
  for _ in code.functions {
    for call in code.calls {
      if not needed.has(call.callee) or goal.entries.has(call.callee) { continue }
      if not code.functions[call.callee].has_context { _ = needed.add(call.caller) }
      needed.extend(call.origins)
    }

    for tie in code.ties {
      for (a, b) in [(tie.first, tie.second), (tie.second, tie.first)] {
        if not needed.has(a) or goal.entries.has(a) { continue }
        if code.functions[a].has_context {
          if code.functions[b].has_context { _ = needed.add(b) }
        } else {
          if code.functions[b].has_context or goal.entries.has(b) { return none }
          _ = needed.add(b)
        }
      }
    }
  }

  var roles = List<Role>()
  for id, function in code.functions {
    if not needed.has(id) {
      roles.push(:untouched)
    } else if function.has_context {
      roles.push(:forwards)
    } else if goal.entries.has(id) {
      if goal.targets.has(id) { return none }
      roles.push(:entry)
    } else {
      if function.pins.size > 0 { return none }
      roles.push(:gains)
    }
  }

  roles
}

test "roles and refusals match a slow model" (strokes: List<Stroke>) {
  (code, goal) = sketch(strokes)
  if slow_roles(code, goal) is some(expected) {
    expect assign(code, goal) == expected
  } else {
    expect assign(code, goal) fails Blocked { .. }
  }
}
