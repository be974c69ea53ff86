// Decides which hooks a plan follows. The survey takes no notice of the others, so a module in
// which none is on the way gets the plan that it would if there were no hooks.
//
// A set of joined hooks goes by the position of its head.
import ./callgraph { CallGraph, Pin }
import ./report
import ./roles { Goal }

// Pins the hooks in each signature that can't change, and then each function that's stored in hooks
// that can't.
pub fn pinned(take code: CallGraph, goal: Goal) -> CallGraph {
  var functions = take code.functions, kept = List<(Size, Text)>()
  for id, function in functions {
    for head in function.keeps.filter(head => head != id) {
      if report.why_kept(function, goal.entries.has(id)) is some(why) { kept.push((head, why)) }
    }
  }

  for (head, subject) in kept {
    functions[head].pins.push(Pin { reason: :kept_hook, subject })
  }

  for id in 0..functions.size {
    head = functions[id].joined else continue
    if not functions[id].is_hook() and not functions[head].pins.is_empty() {
      functions[id].pins.push(Pin { reason: :fixed_hook })
    }
  }

  CallGraph { functions, calls: take code.calls, ties: take code.ties }
}

// The hooks that change along with this function, if it needs a context.
fn hooks_led_to(code: CallGraph, goal: Goal, id: Size) -> Size? {
  function = code.functions[id]
  head = try function.joined
  if function.has_context or goal.entries.has(id) or not function.pins.is_empty() { return none }
  head
}

// The hooks that are on the way, going by those that this survey followed.
pub fn reached(code: CallGraph, goal: Goal) -> Set<Size> {
  require goal.targets.all(target => target < code.functions.size)

  Set.of(roles.find_needed(code, goal).filter_map(id => hooks_led_to(code, goal, id)))
}
