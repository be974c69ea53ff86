// Puts a plan, or the reasons why there is none, into words. Everything is returned as lines.
import ./callgraph { CallGraph, Function, Pin }
import ./layout { Layout }
import ./plans { Plan }
import ./rewrite
import ./roles { Obstacle }

pub fn label(function: Function) -> Text { "{function.name} ({function.place})" }

// For each stage, the callers that it gives a placeholder, and that a later stage will get to.
fn edges(plan: Plan) -> List<Set<Size>> {
  var callers = List.filled(plan.stages.size, Set<Size>())
  for call in plan.code.calls {
    stage = plan.stage_changing(call.callee) else continue
    if plan.argument(call, stage + 1) == :placeholder and plan.roles[call.caller] != :entry {
      _ = callers[stage].add(call.caller)
    }
  }

  callers
}

fn change(plan: Plan, id: Size) -> Text {
  action = if plan.roles[id] == :gains { "adds a context to" } else { "replaces placeholders in" }
  "{action} {label(plan.code.functions[id])}"
}

fn describe_group(plan: Plan, group: [Size]) -> List<Text> {
  if group is [only] { return ["  {change(plan, only)}"] }

  functions = plan.code.functions
  has_hook = group.any(id => plan.roles[id] == :gains and functions[id].joined is not none)
  (shared_part, listed) = if has_hook {
    ("a function type", group.sorted_by(id => (functions[id].path(), functions[id].offset)))
  } else {
    ("an interface or a recursion", copy group)
  }

  ["  together, since they share {shared_part}:"] + listed.map(id => "    {change(plan, id)}")
}

pub fn describe_stages(plan: Plan) -> List<List<Text>> {
  var descriptions = List<List<Text>>()
  for at, callers in edges(plan) {
    var lines: List<Text> = ["Stage {at + 1} of {plan.stages.size}"]
    for group in plan.stages[at] { lines.extend(describe_group(plan, group)) }

    for caller in callers {
      name = plan.code.functions[caller].name
      lines.push("  leaves a placeholder in {name} until stage {plan.stage_of[caller] + 1}")
    }

    descriptions.push(lines)
  }

  descriptions
}

// The functions in which the last stage leaves a placeholder of the plan's.
fn given_placeholders(plan: Plan, layouts: [Layout]) -> Set<Size> {
  claim every layout in layouts {
    every site in layout.sites {
      if rewrite.final_argument(plan, site) == :placeholder { result.has(site.holder) }
    }
  }

  var holders = Set<Size>()
  for layout in layouts {
    for site in layout.sites {
      if rewrite.final_argument(plan, site) == :placeholder { _ = holders.add(site.holder) }
    }
  }

  holders
}

// The entry points that are left with a placeholder, of the plan's or of their own.
fn entries_with_placeholders(plan: Plan, layouts: [Layout]) -> List<Size> {
  // None of the plan's is left in silence.
  claim every layout in layouts {
    every site in layout.sites {
      if plan.roles.get(site.holder) is some(:entry)
          and rewrite.final_argument(plan, site) == :placeholder {
        result.has(site.holder)
      }
    }
  }

  given_one = given_placeholders(plan, layouts)
  var found = List<Size>()
  for id, function in plan.code.functions {
    has_one = not plan.entries_pass_variables or function.has_placeholder or given_one.has(id)
    if plan.roles[id] == :entry and has_one { found.push(id) }
  }

  found
}

// A line for each variable that an entry point passes, at its first such call.
fn passed_variables(plan: Plan, layout: Layout) -> List<Text> {
  var lines = List<Text>(), named = Set<Size>()
  passing = layout.sites.filter(site => rewrite.final_argument(plan, site) is :variable(_))
  for site in passing.sorted_by(site => (site.line, site.from)) {
    if site.variable is some(variable) and named.add(variable.declared_at) {
      name = plan.code.functions[site.holder].name
      lines.push("{name} passes its variable {variable.name} at {layout.path}:{site.line}.")
    }
  }

  lines
}

pub fn summary(plan: Plan, layouts: [Layout]) -> List<Text> {
  if plan.stages.is_empty() { return ["Nothing has to change, so there are no patches."] }

  signatures = plan.roles.count(role => role == :gains).with_noun("signature", "signatures")
  stages = plan.stages.size.with_noun("stage", "stages")
  var lines: List<Text> = ["The plan changes {signatures} in {stages}. Each stage type-checks."]
  for id in entries_with_placeholders(plan, layouts) {
    lines.push("A placeholder remains at the entry point {label(plan.code.functions[id])}.")
  }

  by_file = layouts.map(layout => (layout.path, passed_variables(plan, layout)))
  lines + by_file.sorted_by(file => file.0[..]).flat_map(file => file.1)
}

fn reason(pin: Pin) -> Text {
  // An interface with no name is written out, and has to be quoted for the shell.
  quote = if pin.subject.has('{') { "'" } else { "" }
  escape = "(if that's a coincidence, pass --ignore-match {quote}{pin.subject}{quote})"
  match pin.reason {
    :run_by_go => "Go itself calls it"
    :test => "go test calls it (--entry-tests allows all tests as entry points)"
    :initializer => "it's a package's variable"
    :no_body => "it's written in assembly or linked by name"
    :used_as_value => "it's used as a value at {pin.subject}"
    :spread_call => "the call at {pin.subject} passes it another call's results"
    :outside_interface => "it implements {pin.subject} {escape}"
    :outside_type => "it's implemented by {pin.subject} {escape}"
    :open_hook => "a function enters or leaves it at {pin.subject}, in a way that isn't followed"
    :foreign_type => "the function type at {pin.subject} is outside the module, or a type argument"
    :fixed_hook => "its hook can't change"
    :kept_hook => pin.subject
  }
}

// Why the hooks in a function's signature can't change, if they can't.
pub fn why_kept(function: Function, is_entry: Bool) -> Text? {
  start = "it's in the signature of {label(function)}"
  if is_entry { return "{start}, which is an entry point" }
  "{start}, which can't change, since {reason(try function.pins.first())}"
}

fn reasons(code: CallGraph, function: Function) -> List<Text> {
  function.pins.flat_map(pin => {
    if pin.reason == :fixed_hook and function.joined is some(head) {
      hook = code.functions[head]
      ["  its hook {label(hook)} can't change:"] + hook.pins.map(cause => "    {reason(cause)}")
    } else {
      ["  {reason(pin)}"]
    }
  })
}

pub fn explain(code: CallGraph, targets: [Size], obstacle: Obstacle) -> List<Text> {
  match obstacle {
    :pinned(id) => {
      function = code.functions[id]
      var lines: List<Text> = ["{label(function)} needs a context, but can't take a parameter:"]
      lines.extend(reasons(code, function))
      holder = if function.around is some(around) { code.functions[around] } else { function }
      if not targets.has(id) and holder.form is :function | :variable {
        lines.push("  To allow a placeholder there, pass --entry {holder.name}")
      }

      lines
    }
    :entry_is_target(id) => ["{label(code.functions[id])} is both a target and an entry point"]
    :tied(changing, fixed) => {
      other = code.functions[fixed]
      why = if other.has_context { "already receives a context" } else { "is an entry point" }
      is_stored = other.joined is not none and other.joined == code.functions[changing].joined
      link = if is_stored { "a function type" } else { "an interface" }
      [
        "{label(code.functions[changing])} needs a context, but shares {link} with:",
        "  {label(other)}, which {why}",
      ]
    }
  }
}

pub fn explain_nil(holder: Function, path: Str, line: Size) -> List<Text> {
  var lines: List<Text> = [
    "{label(holder)} would pass on its context at {path}:{line}, where it may be nil",
  ]
  if holder.nil_call is some(place) { lines.push("  The call at {place} gives it nil") }
  lines.push("  Rule that out first, with a default or an early return")
  lines
}
