// Small call graphs for generated tests. With only eight functions, calls often form cycles.
import ./callgraph { Call, CallGraph, Function, Pin, Tie }
import ./plans { Plan }
import ./roles { Goal }

pub type Id = Int where 0 <= it < 8

pub type Stroke =
  | call(caller: Id, callee: Id)
  | chain(top: Id)
  | detached(caller: Id, callee: Id)              // passes a context that it chose
  | captured(caller: Id, callee: Id, origin: Id)  // passes another function's
  | tie(first: Id, second: Id)
  | context(Id)
  | placeholder(Id)
  | pin(Id)
  | entry(Id)
  | target(Id)

// Function 0 is always a target. A plain call passes its caller's context or placeholder, if any.
pub fn sketch(strokes: [Stroke]) -> (CallGraph, Goal) {
  var functions = List.filled_by(8, id => Function { name: "f{id}" })
  var calls = List<Call>(), ties = List<Tie>(), goal = Goal { targets: [0] }
  for stroke in strokes {
    match stroke {
      :call(caller, callee) => calls.push(Call { caller, callee, origins: [caller] })
      :chain(top) => for callee in 0..top {
        calls.push(Call { caller: callee + 1, callee, origins: [callee + 1] })
      }
      :detached(caller, callee) => calls.push(Call { caller, callee })
      :captured(caller, callee, origin) => calls.push(Call { caller, callee, origins: [origin] })
      :tie(first, second) => ties.push(Tie { first, second })
      :context(id) => functions[id].has_context = true
      :placeholder(id) => functions[id].has_placeholder = true
      :pin(id) => functions[id].pins.push(Pin { reason: :used_as_value })
      :entry(id) => _ = goal.entries.add(id)
      :target(id) => goal.targets.push(id)
    }
  }

  for edit call in calls {
    call.origins.retain(id => functions[id].has_context or functions[id].has_placeholder)
  }

  (CallGraph { functions, calls, ties }, goal)
}

// Whether some of the steps, or none, lead from one of a sketch's functions to another.
pub fn is_joined(steps: [(Size, Size)], from: Size, to: Size) -> Bool {
  var seen = Set.of([from])
  for _ in 0..8 {
    for (a, b) in steps {
      if seen.has(a) { _ = seen.add(b) }
    }
  }

  seen.has(to)
}

// Its stages change two functions each.
pub fn plan_for(strokes: [Stroke]) -> Plan {
  (code, goal) = sketch(strokes)
  Plan(code, goal, 2)
}
