// Decides which hooks a plan follows. The survey takes no notice of the others, so a module in
// which none is on the way gets the plan that it would if there were no hooks.
//
// A set of joined hooks goes by the position of its head.
import graph
import ./callgraph { CallGraph, Pin }
import ./links
import ./report
import ./roles { Goal }

// Pins the hooks that are entry points or are in a signature that can't change, and then each
// function that's stored in hooks that can't.
pub fn pinned(take code: CallGraph, goal: Goal) -> CallGraph {
  var functions = take code.functions, kept = List<(Size, Text)>()
  for id, function in functions {
    if function.is_hook() and goal.entries.has(id) and function.joined is some(head) {
      kept.push((head, "{report.label(function)} is an entry point"))
    }

    for head in function.keeps.filter(head => head != id) {
      if report.why_kept(function, goal.entries.has(id)) is some(why) { kept.push((head, why)) }
    }
  }

  for (head, subject) in kept {
    functions[head].pins.push(Pin { reason: :kept_hook, subject })
  }

  for id in 0..functions.size {
    head = functions[id].joined else continue
    if not functions[id].is_hook() and not functions[head].pins.is_empty() {
      functions[id].pins.push(Pin { reason: :fixed_hook })
    }
  }

  CallGraph { functions, calls: take code.calls, ties: take code.ties }
}

pub fn all_heads(code: CallGraph) -> Set<Size> {
  Set.of(code.functions.filter_map(function => function.joined))
}

// The hooks that are on the way if this function is. A refusal can name a pinned function without
// them, but not a literal.
fn hooks_led_to(code: CallGraph, goal: Goal, id: Size) -> Size? {
  function = code.functions[id]
  head = try function.joined
  if goal.entries.has(id) { return none }
  if function.has_context {
    return if code.functions[head].has_context { head } else { none }
  }

  if function.pins.is_empty() or function.form == :literal { head } else { none }
}

// The hooks that are on the way, going by those that this survey followed.
pub fn reached(code: CallGraph, goal: Goal) -> Set<Size> {
  require goal.targets.all(target => target < code.functions.size)

  Set.of(roles.find_needed(code, goal).filter_map(id => hooks_led_to(code, goal, id)))
}

// A variable that isn't an entry point has no context to give to its literals.
fn lacks_context(code: CallGraph, goal: Goal, id: Size) -> Bool {
  code.functions[id].is_initializer() and not goal.entries.has(id)
}

// Whether any hook could be on the way, going by a survey that followed none.
pub fn may_matter(code: CallGraph, goal: Goal) -> Bool {
  require goal.targets.all(target => target < code.functions.size)

  roles.find_needed(code, goal).any(id => {
    hooks_led_to(code, goal, id) is not none or lacks_context(code, goal, id)
  })
}

// How a need for a context spreads when all hooks are followed. An inner literal is one that can
// use the context around it. It passes its need to that function, but only if its hook doesn't
// change.
type Spread {
  targets: List<Size>,
  implied: List<List<Size>>,  // by function
  inner: Map<Size, Size>,     // each inner literal's hook
  led_to: Map<Size, Size>,    // the hook that each other function puts on the way
}

fn Spread.new(code: CallGraph, goal: Goal) -> Spread {
  var inner = Map<Size, Size>(), led_to = Map<Size, Size>()
  for id, function in code.functions {
    head = function.joined else continue
    if function.form == :literal
        and function.around is some(around)
        and not lacks_context(code, goal, around) {
      inner[id] = head
    } else if hooks_led_to(code, goal, id) is not none {
      led_to[id] = head
    }
  }

  ties = code.ties.filter(tie => not inner.has(tie.first) and not inner.has(tie.second))
  untied = CallGraph { functions: code.functions, calls: code.calls, ties }
  var implied = links.successors(roles.implications(untied, goal), code.functions.size)
  for id, _ in inner {
    implied[id] = [code.functions[id].around else panic("an inner literal is in a function")]
  }

  Spread { targets: goal.targets, implied, inner, led_to }
}

// Supposes that just the `changed` hooks change. The `forced` ones count as targets.
fn Spread.needed(self, changed: Set<Size>, forced: Set<Size>) -> Set<Size> {
  starts = @targets + @led_to.filter_map((id, head) => if forced.has(head) { id } else { none })
  graph.reachable(starts, id => {
    if @inner.get(id) is some(head) and changed.has(head) { [] } else { copy @implied[id] }
  })
}

fn Spread.reached(self, changed: Set<Size>, forced: Set<Size>) -> Set<Size> {
  Set.of(@needed(changed, forced).filter_map(id => @led_to.get(id)))
}

// Hooks that are surely on the way, and those that may be.
data Bounds { sure: Set<Size>, possible: Set<Size> }

// The more hooks change, the fewer are reached. So each bound gives the other, until they stop
// moving.
fn Spread.bounds(self, forced: Set<Size>) -> Bounds {
  var possible = @reached(Set(), forced)
  loop {
    sure = @reached(possible, forced)
    next = @reached(sure, forced)
    if next == possible { return Bounds { sure, possible } }
    possible = next
  }
}

// Takes a survey that followed all hooks, and returns those that are on the way.
pub fn choose(code: CallGraph, goal: Goal) -> Set<Size> {
  spread = Spread(code, goal)
  Bounds { sure, possible } = spread.bounds(Set())
  doubtful = spread.needed(sure, Set())
    .filter_map(id => spread.inner.get(id))
    .filter(head => possible.has(head) and not sure.has(head))

  // These are in doubt because literals would lead back to them. Making one change settles that, so
  // this keeps only as many as it takes, and prefers those that would then be needed anyway.
  var forced = Set.of(doubtful)
  borne_out =
    forced.filter(head => spread.reached(spread.bounds(Set.of([head])).possible, Set()).has(head))
  for head in forced.keys().sorted_by(head => borne_out.has(head)) {
    _ = forced.swap_remove(head)
    without = spread.bounds(forced)
    if without.sure != without.possible { _ = forced.add(head) }
  }

  spread.bounds(forced).possible
}
