// Turns the names that the user gave into positions in the call graph.
import glob
import ./callgraph { CallGraph, Form, Pin }
import ./roles { Goal }

pub data Request {
  targets: List<Text>,
  entries: List<Text> = [],
  tests_are_entries: Bool = false,
  entries_pass_variables: Bool = false,
  ignored_matches: List<Text> = [],
}

pub type BadName = unknown(pattern: Text) | ambiguous(pattern: Text, names: List<Text>)

// A pattern may leave off the start of an import path, up to any slash.
fn matches(pattern: Str, name: Str) -> Bool {
  glob.matches_wildcard(pattern, name) or glob.matches_wildcard("*/{pattern}", name)
}

fn select(code: CallGraph, pattern: Str, forms: [Form]) -> List<Size> {
  var exact = List<Size>(), found = List<Size>(), names = Set<Text>()
  for id, function in code.functions {
    if not forms.has(function.form) { continue }
    if function.name == pattern { exact.push(id) }
    if matches(pattern, function.name) {
      found.push(id)
      _ = names.add(function.name)
    }
  }

  if not exact.is_empty() { return exact }
  if names.size > 1 and not pattern.has('*') { fail BadName.ambiguous(pattern, names.keys()) }
  found
}

// A hook or a variable is only looked for if no function has the name, and a star matches no hook.
fn resolve(code: CallGraph, pattern: Str, others: [Form]) -> List<Size> {
  var found = select(code, pattern, [:function])
  if pattern.has('*') {
    found.extend(select(code, pattern, others))
  } else if found.is_empty() {
    found = select(code, pattern, others + [Form.named_hook])
  }

  if found.is_empty() { fail BadName.unknown(pattern) }
  found
}

// A hook stands for all that are joined to it.
fn head_or_self(code: CallGraph, id: Size) -> Size {
  if code.functions[id].is_hook() and code.functions[id].joined is some(head) { head } else { id }
}

pub fn Request.goal_in(self, code: CallGraph) -> Goal {
  var goal = Goal { targets: [] }
  for pattern in @targets {
    goal.targets.extend(resolve(code, pattern, []).map(id => head_or_self(code, id)))
  }

  for pattern in @entries {
    for id in resolve(code, pattern, [:variable]) {
      _ = goal.entries.add(id)
      if code.functions[id].has_context { _ = goal.entries.add(head_or_self(code, id)) }
    }
  }

  if @tests_are_entries {
    for id, function in code.functions {
      if function.pins.any(pin => pin.reason == :test) { _ = goal.entries.add(id) }
    }
  }

  goal
}

fn Request.ignores(self, pin: Pin) -> Bool {
  pin.reason is :outside_interface | :outside_type and @ignored_matches.has(pin.subject)
}

// Drops the pins that the user says are coincidences. If the module does assign one type to the
// other, the stage that changes the method fails its type check.
pub fn Request.unpinned(self, take code: CallGraph) -> CallGraph {
  var functions = take code.functions
  for edit function in functions { function.pins.retain(pin => not @ignores(pin)) }
  CallGraph { functions, calls: take code.calls, ties: take code.ties }
}
