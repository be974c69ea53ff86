// Says where a plan may not do what its user expects. A warning never stops a plan.
import unicode
import ./golang { File }
import ./layout { Context, Layout }
import ./plans { Plan }
import ./rewrite

// Every warning, in the order that they're printed. The sets have the paths of the files that the
// patches change, and of those that aren't in the build.
pub fn about(
  plan: Plan,
  layouts: [Layout],
  files: [File],
  patched: Set<Text>,
  left_out: Set<Text>,
) -> List<Text> {
  ended_contexts(plan, layouts)
    + replaced_requests(plan, layouts)
    + stored_contexts(plan, layouts)
    + unfollowed_contexts(plan)
    + unfinished_files(plan, files, patched, left_out)
}

// The function and the place of each line on which the plan passes such a context.
fn passing_lines(plan: Plan, layouts: [Layout], is_such: fn(Context) -> Bool) -> Set<(Text, Text)> {
  var lines = Set<(Text, Text)>()
  for layout in layouts {
    for site in layout.sites {
      if rewrite.passed_context(plan, site) is some(context) and is_such(context) {
        _ = lines.add((plan.code.functions[site.holder].name, "{layout.path}:{site.line}"))
      }
    }
  }

  lines
}

// A call that's given such a context stops at once.
fn ended_contexts(plan: Plan, layouts: [Layout]) -> List<Text> {
  passing_lines(plan, layouts, context => context.has_ended).map(((name, place)) => {
    "{name} passes on its context at {place}, after it has ended"
  })
}

// A call that's given such a context never hears that the incoming request was abandoned.
fn replaced_requests(plan: Plan, layouts: [Layout]) -> List<Text> {
  passing_lines(plan, layouts, context => context.is_replaced).map(((name, place)) => {
    "{name} passes on its request's context at {place}, after it has replaced the request"
  })
}

// Such a literal may be called long after that context has ended, and by work that has its own.
fn stored_contexts(plan: Plan, layouts: [Layout]) -> List<Text> {
  var holder_of = Map<Size, Size>()
  for layout in layouts {
    for site in layout.sites {
      context = rewrite.passed_context(plan, site) else continue
      for literal in context.literals { holder_of[literal] = site.holder }
    }
  }

  functions = plan.code.functions
  holder_of.map((id, holder) => {
    store = functions[id].stored_in else panic("a context only lists literals that are stored")
    place = functions[id].place
    "{functions[holder].name} gives its context to a literal at {place} that's stored in {store}"
  })
}

// By caller, the first line on which it gives a context to a function on the way, and puts nobody
// on the way. Callers that chose Background there, or are entry points, are left out.
fn unfollowed_lines(plan: Plan) -> Map<Size, Size> {
  // No other route to a target is dropped in silence.
  claim every call in plan.code.calls {
    if plan.roles[call.callee] != :untouched and not call.is_from_background {
      plan.roles[call.callee] == :entry
        or (plan.roles[call.callee] == :gains and plan.roles[call.caller] != :untouched)
        or call.origins.any(origin => plan.roles[origin] != :untouched)
        or plan.goal.entries.has(call.caller)
        or (result.get(call.caller) is some(line) and line <= call.line)
    }
  }

  var first = Map<Size, Size>()
  for call in plan.code.calls {
    is_followed = not call.origins.is_empty() and not plan.goal.entries.has(call.callee)
    is_meant = call.is_from_background or plan.goal.entries.has(call.caller)
    if plan.roles[call.callee] == :forwards and not is_followed and not is_meant {
      first[call.caller] = min(call.line, first.get(call.caller) else call.line)
    }
  }

  first
}

fn unfollowed_contexts(plan: Plan) -> List<Text> {
  unfollowed_lines(plan).map((id, line) => {
    caller = plan.code.functions[id]
    place = "{caller.path()}:{line}"
    "{caller.name} passes a context at {place} that isn't followed, so a placeholder may remain"
  })
}

fn is_generated(file: File) -> Bool {
  file.text.lines().any(line => {
    line.starts_with("// Code generated ") and line.ends_with(" DO NOT EDIT.")
  })
}

fn is_in_a_name(char: Char) -> Bool {
  unicode.is_letter(char) or unicode.is_digit(char) or char == '_'
}

// Finds one of the names as a whole word. The file has no types, so this is only a hint.
fn first_named(file: File, names: Set<Text>) -> Text? {
  var word = ""
  for char in "{file.text}\n".chars {
    if is_in_a_name(char) {
      word.push_char(char)
    } else if names.has(word) {
      return word
    } else {
      word.clear()
    }
  }

  none
}

// Names the files where the patches may not be the whole job.
fn unfinished_files(
  plan: Plan,
  files: [File],
  patched: Set<Text>,
  left_out: Set<Text>,
) -> List<Text> {
  var changed_names = Set<Text>(), lines = List<Text>()
  for id, function in plan.code.functions {
    if function.form is :literal | :other_hook { continue }  // Code can't use these names.
    head = if function.is_hook() { function.joined else id } else { id }
    if plan.roles[head] == :gains or function.keeps.any(hook => plan.roles[hook] == :gains) {
      _ = changed_names.add(function.short_name())
    }
  }

  for file in files {
    if patched.has(file.path) and is_generated(file) {
      lines.push("{file.path} is generated, so change its generator too")
    }

    if left_out.has(file.path) and first_named(file, changed_names) is some(word) {
      lines.push(
        "{file.path} may use {word}, but isn't in this build, so it's not patched or checked"
      )
    }
  }

  lines
}
