// Works out a file's text once some stages have been applied. It always starts from the file as it
// was read, so positions never shift, and a temporary placeholder or import leaves no trace.
import ./callgraph { Call }
import ./golang { Go }
import ./layout { Context, Edit, Layout, Site, Variable }
import ./plans { Plan }

pub type Written = nothing | placeholder | context | variable(Variable)

// What the plan has written at a site.
fn argument_at(plan: Plan, site: Site, done: Size) -> Written {
  callee = site.callee else {
    return if plan.has_replaced(site.holder, done) { :context } else { :nothing }
  }

  may_pass_variable = plan.entries_pass_variables and plan.roles[site.holder] == :entry
  match plan.argument(Call { caller: site.holder, callee }, done) {
    :nothing => :nothing
    :context => :context
    :placeholder if may_pass_variable and site.variable is some(variable) => :variable(variable)
    :placeholder => :placeholder
  }
}

pub fn final_argument(plan: Plan, site: Site) -> Written {
  argument_at(plan, site, plan.stages.size)
}

// The context that the plan ends up passing at a site, unless it passes a placeholder or nothing.
pub fn passed_context(plan: Plan, site: Site) -> Context? {
  match final_argument(plan, site) {
    :context => site.context
    :variable(variable) => variable.context
    :nothing | :placeholder => none
  }
}

fn edits(plan: Plan, layout: Layout, done: Size) -> List<Edit> {
  var renamed = Set<Size>()
  for site in layout.sites {
    if site.sight == :hidden and argument_at(plan, site, done) == :context {
      _ = renamed.add(site.holder)
    }
  }

  var found = List<Edit>(), signature_of = Map<Size, Size>()
  for at, signature in layout.signatures {
    signature_of[signature.function] = at
    if plan.has_gained(signature.function, done) { found.extend(signature.gain) }
    if renamed.has(signature.function) { found.extend(signature.rename) }
  }

  for written in layout.hook_types {
    if plan.has_gained(written.function, done) { found.extend(written.gain) }
  }

  for split in layout.splits {
    has_gained = plan.has_gained(split.function, done)
    if has_gained != plan.has_gained(split.next, done) {
      found.push(if has_gained { split.gained } else { split.plain })
    }
  }

  for site in layout.sites {
    value = match argument_at(plan, site, done) {
      :nothing => continue
      :placeholder => layout.placeholder
      :variable(variable) => variable.name
      :context => {
        at = signature_of.get(site.holder) else panic("a function with a context has a signature")
        is_renamed = renamed.has(site.holder) and site.sight != :inner_context
        if is_renamed {
          layout.signatures[at].renamed_context
        } else {
          layout.signatures[at].context
        }
      }
    }

    found.push(Edit { from: site.from, to: site.to, text: "{site.before}{value}{site.after}" })
  }

  found
}

// Insertions at one position keep their order, and come before a replacement that starts there.
fn apply(text: Str, take changes: List<Edit>) -> Text {
  changes.sort_by(change => (change.from, change.to))
  var edited = "", at = 0
  for change in changes {
    edited.add(text[at..change.from])
    edited.add(change.text)
    at = change.to
  }

  edited.add(text[at..])
  edited
}

pub fn text_after(plan: Plan, layout: Layout, original: Str, done: Size) -> Text {
  changes = edits(plan, layout, done)
  if changes.is_empty() { return original }
  Go.tidy(original, apply(original, changes), layout.imports)
}

// A variable is only passed if that was asked for, as a new argument, and by an entry point that
// has no context. No later stage takes it back.
pub proof fn only_entry_points_pass_variables(plan: Plan, site: Site, done: Size, later: Size) {
  require site.holder < plan.code.functions.size, done <= later
  require if site.callee is some(callee) { callee < plan.code.functions.size }
  claim if argument_at(plan, site, done) is :variable(variable) {
    plan.entries_pass_variables
      and plan.goal.entries.has(site.holder)
      and not plan.code.functions[site.holder].has_context
      and site.variable == variable
      and (site.callee is some(callee) and plan.has_gained(callee, done))
      and argument_at(plan, site, later) == :variable(variable)
  }
}

// From the stage in which its callee changes, such an entry point's call passes its variable if it
// has one and that was asked for, and otherwise a placeholder.
pub proof fn entry_points_pass_what_they_have(plan: Plan, site: Site, call: Call, done: Size) {
  require plan.code.calls.has(call), site.holder == call.caller, site.callee == call.callee
  require plan.goal.entries.has(call.caller), not plan.code.functions[call.caller].has_context
  claim argument_at(plan, site, done)
    == if not plan.has_gained(call.callee, done) {
      Written.nothing
    } else if plan.entries_pass_variables and site.variable is some(variable) {
      Written.variable(variable)
    } else {
      Written.placeholder
    }
}

pub proof fn entry_points_keep_their_own_placeholders(plan: Plan, site: Site, done: Size) {
  require site.holder < plan.code.functions.size, site.callee is none
  require plan.goal.entries.has(site.holder), not plan.code.functions[site.holder].has_context
  claim argument_at(plan, site, done) == :nothing
}
