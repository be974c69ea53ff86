// Puts a plan, or the reasons why there is none, into words. Everything is returned as lines.
import unicode
import ./callgraph { CallGraph, Function, Pin }
import ./golang { File }
import ./layout { Context, Layout }
import ./plans { Plan }
import ./rewrite
import ./roles { Obstacle }

pub fn label(function: Function) -> Text { "{function.name} ({function.place})" }

// For each stage, the callers that it gives a placeholder, and that a later stage will get to.
fn edges(plan: Plan) -> List<Set<Size>> {
  var callers = List.filled(plan.stages.size, Set<Size>())
  for call in plan.code.calls {
    stage = plan.stage_changing(call.callee) else continue
    if plan.argument(call, stage + 1) == :placeholder and plan.roles[call.caller] != :entry {
      _ = callers[stage].add(call.caller)
    }
  }

  callers
}

fn change(plan: Plan, id: Size) -> Text {
  action = if plan.roles[id] == :gains { "adds a context to" } else { "replaces placeholders in" }
  "{action} {label(plan.code.functions[id])}"
}

fn describe_group(plan: Plan, group: [Size]) -> List<Text> {
  if group is [only] { return ["  {change(plan, only)}"] }

  functions = plan.code.functions
  has_hook = group.any(id => plan.roles[id] == :gains and functions[id].joined is not none)
  (shared_part, listed) = if has_hook {
    ("a function type", group.sorted_by(id => (functions[id].path(), functions[id].offset)))
  } else {
    ("an interface or a recursion", copy group)
  }

  ["  together, since they share {shared_part}:"] + listed.map(id => "    {change(plan, id)}")
}

pub fn describe_stages(plan: Plan) -> List<List<Text>> {
  var descriptions = List<List<Text>>()
  for at, callers in edges(plan) {
    var lines: List<Text> = ["Stage {at + 1} of {plan.stages.size}"]
    for group in plan.stages[at] { lines.extend(describe_group(plan, group)) }

    for caller in callers {
      name = plan.code.functions[caller].name
      lines.push("  leaves a placeholder in {name} until stage {plan.stage_of[caller] + 1}")
    }

    descriptions.push(lines)
  }

  descriptions
}

// The functions in which the last stage leaves a placeholder of the plan's.
fn given_placeholders(plan: Plan, layouts: [Layout]) -> Set<Size> {
  claim every layout in layouts {
    every site in layout.sites {
      if rewrite.final_argument(plan, site) == :placeholder { result.has(site.holder) }
    }
  }

  var holders = Set<Size>()
  for layout in layouts {
    for site in layout.sites {
      if rewrite.final_argument(plan, site) == :placeholder { _ = holders.add(site.holder) }
    }
  }

  holders
}

// The entry points that are left with a placeholder, of the plan's or of their own.
fn entries_with_placeholders(plan: Plan, layouts: [Layout]) -> List<Size> {
  // None of the plan's is left in silence.
  claim every layout in layouts {
    every site in layout.sites {
      if plan.roles.get(site.holder) is some(:entry)
          and rewrite.final_argument(plan, site) == :placeholder {
        result.has(site.holder)
      }
    }
  }

  given_one = given_placeholders(plan, layouts)
  var found = List<Size>()
  for id, function in plan.code.functions {
    has_one = not plan.entries_pass_variables or function.has_placeholder or given_one.has(id)
    if plan.roles[id] == :entry and has_one { found.push(id) }
  }

  found
}

// A line for each variable that an entry point passes, at its first such call.
fn passed_variables(plan: Plan, layout: Layout) -> List<Text> {
  var lines = List<Text>(), named = Set<Size>()
  passing = layout.sites.filter(site => rewrite.final_argument(plan, site) is :variable(_))
  for site in passing.sorted_by(site => (site.line, site.from)) {
    if site.variable is some(variable) and named.add(variable.declared_at) {
      name = plan.code.functions[site.holder].name
      lines.push("{name} passes its variable {variable.name} at {layout.path}:{site.line}.")
    }
  }

  lines
}

pub fn summary(plan: Plan, layouts: [Layout]) -> List<Text> {
  if plan.stages.is_empty() { return ["Nothing has to change, so there are no patches."] }

  signatures = plan.roles.count(role => role == :gains).with_noun("signature", "signatures")
  stages = plan.stages.size.with_noun("stage", "stages")
  var lines: List<Text> = ["The plan changes {signatures} in {stages}. Each stage type-checks."]
  for id in entries_with_placeholders(plan, layouts) {
    lines.push("A placeholder remains at the entry point {label(plan.code.functions[id])}.")
  }

  by_file = layouts.map(layout => (layout.path, passed_variables(plan, layout)))
  lines + by_file.sorted_by(file => file.0[..]).flat_map(file => file.1)
}

fn reason(pin: Pin) -> Text {
  // An interface with no name is written out, and has to be quoted for the shell.
  quote = if pin.subject.has('{') { "'" } else { "" }
  escape = "(if that's a coincidence, pass --ignore-match {quote}{pin.subject}{quote})"
  match pin.reason {
    :run_by_go => "Go itself calls it"
    :test => "go test calls it (--entry-tests allows all tests as entry points)"
    :initializer => "it's a package's variable"
    :no_body => "it's written in assembly or linked by name"
    :used_as_value => "it's used as a value at {pin.subject}"
    :spread_call => "the call at {pin.subject} passes it another call's results"
    :outside_interface => "it implements {pin.subject} {escape}"
    :outside_type => "it's implemented by {pin.subject} {escape}"
    :open_hook => "a function enters or leaves it at {pin.subject}, in a way that isn't followed"
    :foreign_type => "the function type at {pin.subject} is outside the module, or a type argument"
    :fixed_hook => "its hook can't change"
    :kept_hook => pin.subject
  }
}

// Why the hooks in a function's signature can't change, if they can't.
pub fn why_kept(function: Function, is_entry: Bool) -> Text? {
  start = "it's in the signature of {label(function)}"
  if is_entry { return "{start}, which is an entry point" }
  "{start}, which can't change, since {reason(try function.pins.first())}"
}

fn reasons(code: CallGraph, function: Function) -> List<Text> {
  function.pins.flat_map(pin => {
    if pin.reason == :fixed_hook and function.joined is some(head) {
      hook = code.functions[head]
      ["  its hook {label(hook)} can't change:"] + hook.pins.map(cause => "    {reason(cause)}")
    } else {
      ["  {reason(pin)}"]
    }
  })
}

pub fn explain(code: CallGraph, targets: [Size], obstacle: Obstacle) -> List<Text> {
  match obstacle {
    :pinned(id) => {
      function = code.functions[id]
      var lines: List<Text> = ["{label(function)} needs a context, but can't take a parameter:"]
      lines.extend(reasons(code, function))
      holder = if function.around is some(around) { code.functions[around] } else { function }
      if not targets.has(id) and holder.form is :function | :variable {
        lines.push("  To allow a placeholder there, pass --entry {holder.name}")
      }

      lines
    }
    :entry_is_target(id) => ["{label(code.functions[id])} is both a target and an entry point"]
    :tied(changing, fixed) => {
      other = code.functions[fixed]
      why = if other.has_context { "already receives a context" } else { "is an entry point" }
      is_stored = other.joined is not none and other.joined == code.functions[changing].joined
      link = if is_stored { "a function type" } else { "an interface" }
      [
        "{label(code.functions[changing])} needs a context, but shares {link} with:",
        "  {label(other)}, which {why}",
      ]
    }
  }
}

pub fn explain_nil(holder: Function, path: Str, line: Size) -> List<Text> {
  var lines: List<Text> = [
    "{label(holder)} would pass on its context at {path}:{line}, where it may be nil",
  ]
  if holder.nil_call is some(place) { lines.push("  The call at {place} gives it nil") }
  lines.push("  Rule that out first, with a default or an early return")
  lines
}

// The function and the place of each line on which the plan passes such a context.
fn passing_lines(plan: Plan, layouts: [Layout], is_such: fn(Context) -> Bool) -> Set<(Text, Text)> {
  var lines = Set<(Text, Text)>()
  for layout in layouts {
    for site in layout.sites {
      if rewrite.passed_context(plan, site) is some(context) and is_such(context) {
        _ = lines.add((plan.code.functions[site.holder].name, "{layout.path}:{site.line}"))
      }
    }
  }

  lines
}

// A call that's given such a context stops at once.
pub fn ended_contexts(plan: Plan, layouts: [Layout]) -> List<Text> {
  passing_lines(plan, layouts, context => context.has_ended).map(((name, place)) => {
    "{name} passes on its context at {place}, after it has ended"
  })
}

// A call that's given such a context never hears that the incoming request was abandoned.
pub fn replaced_requests(plan: Plan, layouts: [Layout]) -> List<Text> {
  passing_lines(plan, layouts, context => context.is_replaced).map(((name, place)) => {
    "{name} passes on its request's context at {place}, after it has replaced the request"
  })
}

// Such a literal may be called long after that context has ended, and by work that has its own.
pub fn stored_contexts(plan: Plan, layouts: [Layout]) -> List<Text> {
  var holder_of = Map<Size, Size>()
  for layout in layouts {
    for site in layout.sites {
      context = rewrite.passed_context(plan, site) else continue
      for literal in context.literals { holder_of[literal] = site.holder }
    }
  }

  functions = plan.code.functions
  holder_of.map((id, holder) => {
    store = functions[id].stored_in else panic("a context only lists literals that are stored")
    place = functions[id].place
    "{functions[holder].name} gives its context to a literal at {place} that's stored in {store}"
  })
}

// By caller, the first line on which it gives a context to a function on the way, and puts nobody
// on the way. Callers that chose Background there, or are entry points, are left out.
fn unfollowed_lines(plan: Plan) -> Map<Size, Size> {
  // No other route to a target is dropped in silence.
  claim every call in plan.code.calls {
    if plan.roles[call.callee] != :untouched and not call.is_from_background {
      plan.roles[call.callee] == :entry
        or (plan.roles[call.callee] == :gains and plan.roles[call.caller] != :untouched)
        or call.origins.any(origin => plan.roles[origin] != :untouched)
        or plan.goal.entries.has(call.caller)
        or (result.get(call.caller) is some(line) and line <= call.line)
    }
  }

  var first = Map<Size, Size>()
  for call in plan.code.calls {
    is_followed = not call.origins.is_empty() and not plan.goal.entries.has(call.callee)
    is_meant = call.is_from_background or plan.goal.entries.has(call.caller)
    if plan.roles[call.callee] == :forwards and not is_followed and not is_meant {
      first[call.caller] = min(call.line, first.get(call.caller) else call.line)
    }
  }

  first
}

pub fn unfollowed_contexts(plan: Plan) -> List<Text> {
  unfollowed_lines(plan).map((id, line) => {
    caller = plan.code.functions[id]
    place = "{caller.path()}:{line}"
    "{caller.name} passes a context at {place} that isn't followed, so a placeholder may remain"
  })
}

fn is_generated(file: File) -> Bool {
  file.text.lines().any(line => {
    line.starts_with("// Code generated ") and line.ends_with(" DO NOT EDIT.")
  })
}

fn is_in_a_name(char: Char) -> Bool {
  unicode.is_letter(char) or unicode.is_digit(char) or char == '_'
}

// Finds one of the names as a whole word. The file has no types, so this is only a hint.
fn first_named(file: File, names: Set<Text>) -> Text? {
  var word = ""
  for char in "{file.text}\n".chars {
    if is_in_a_name(char) {
      word.push_char(char)
    } else if names.has(word) {
      return word
    } else {
      word.clear()
    }
  }

  none
}

// Names the files where the patches may not be the whole job.
pub fn warnings(plan: Plan, files: [File], patched: Set<Text>, left_out: Set<Text>) -> List<Text> {
  var changed_names = Set<Text>(), lines = List<Text>()
  for id, function in plan.code.functions {
    if function.form is :literal | :other_hook { continue }  // Code can't use these names.
    head = if function.is_hook() { function.joined else id } else { id }
    if plan.roles[head] == :gains or function.keeps.any(hook => plan.roles[hook] == :gains) {
      _ = changed_names.add(function.short_name())
    }
  }

  for file in files {
    if patched.has(file.path) and is_generated(file) {
      lines.push("{file.path} is generated, so change its generator too")
    }

    if left_out.has(file.path) and first_named(file, changed_names) is some(word) {
      lines.push(
        "{file.path} may use {word}, but isn't in this build, so it's not patched or checked"
      )
    }
  }

  lines
}
