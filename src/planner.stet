// The whole job, from a loaded module to patches that are ready to write.
import printf
import ./callgraph { CallGraph }
import ./golang { Kind, Module, Source, Survey }
import ./hooks
import ./layout { Layout }
import ./plans { Plan, StageSize }
import ./report
import ./requests { Request }
import ./rewrite
import ./roles { Goal }
import ./stages { Stage }
import ./warnings

pub data Patch { name: Text, bytes: List<u8> }

pub data Offer { patches: List<Patch>, description: Text, warnings: List<Text> }

pub data NoPlan { reasons: List<Text> }

// Names come from the module, so they aren't trusted to stay on their lines.
pub fn printable(lines: [Text]) -> Text {
  lines.map(line => "{printf.replace_control_chars(line)}\n").join("")
}

// Compares the plan with a new survey of what its last stage leaves. Edits add no functions and
// remove none, so each is in the same position.
fn is_finished(plan: Plan, after: CallGraph) -> Bool {
  if after.functions.size != plan.code.functions.size { return false }
  for id, function in after.functions {
    before = plan.code.functions[id]
    is_as_planned = match plan.roles[id] {
      :gains | :forwards => function.has_context and not function.has_placeholder
      :entry => not function.has_context
      // A local variable's type changes along with the hooks that it's joined to.
      :untouched => function.has_placeholder == before.has_placeholder
        and (function.has_context == before.has_context or function.is_hook())
    }

    if not is_as_planned { return false }
  }

  true
}

// `module` has to hold what the last stage leaves.
fn require_finished(edit module: Module, kind: Kind, plan: Plan) {
  after = module.survey(kind, [], with_variables: false)
  if not is_finished(plan, after.code) { panic("the last stage left work undone") }
}

// Passing the context there could crash, and passing a placeholder could lose a cancellation. It's
// enough to name each function's first such place.
fn refuse_nils(plan: Plan, layouts: [Layout]) {
  var reasons = List<Text>(), named = Set<Size>()
  for layout in layouts {
    for site in layout.sites {
      passes_nil = site.sight == :maybe_nil and rewrite.final_argument(plan, site) == :context
      if passes_nil and named.add(site.holder) {
        reasons.extend(report.explain_nil(plan.code.functions[site.holder], layout.path, site.line))
      }
    }
  }

  if not reasons.is_empty() { fail NoPlan { reasons } }
}

fn with_pins(take survey: Survey, request: Request, goal: Goal) -> Survey {
  Survey {
    code: hooks.pinned(request.unpinned(take survey.code), goal),
    layouts: take survey.layouts,
  }
}

// Returns a survey that follows just the hooks that are on the way, and the goal in its terms.
fn study(edit module: Module, kind: Kind, request: Request) -> (Survey, Goal) {
  with_variables = request.entries_pass_variables
  plain = module.survey(kind, [], with_variables)
  goal = request.goal_in(plain.code)
  var survey = with_pins(plain, request, goal)
  if not hooks.may_matter(survey.code, goal) { return (survey, goal) }

  survey = with_pins(
    module.survey(kind, hooks.all_heads(survey.code).keys(), with_variables: false),
    request,
    goal,
  )
  var followed = hooks.choose(survey.code, goal)

  // That choice can be slightly off, since it doesn't see a literal with the context around it.
  // Hooks that turn out not to be on the way can be dropped without affecting the others.
  loop {
    survey = with_pins(module.survey(kind, followed.keys(), with_variables), request, goal)
    reached = hooks.reached(survey.code, goal)
    if reached == followed { return (survey, goal) }
    followed = if followed.has_all(reached) { reached } else { followed.union(reached) }
  }
}

fn plan_or_refuse(survey: Survey, goal: Goal, request: Request, size: StageSize) -> Plan {
  code = survey.code
  var plan = Plan(code, goal, size) catch roles.Blocked(blocked) {
    fail NoPlan {
      reasons: blocked.obstacles.flat_map(obstacle => report.explain(code, goal.targets, obstacle)),
    }
  }

  if request.entries_pass_variables { plan.pass_entry_variables() }
  refuse_nils(plan, survey.layouts)
  plan
}

// Each patch begins with its stage's heading. The names sort in the order that they're applied.
fn patches_of(checked: [Stage], headings: [Text]) -> List<Patch> {
  digits = max(3, "{checked.size}".size)
  var patches = List<Patch>()
  for at, stage in checked {
    name = "stage-{(at + 1).zero_pad(digits)}.patch"
    patches.push(Patch { name, bytes: concat([headings[at], stage.diff]) })
  }

  patches
}

pub fn offer(
  take module: Module,
  source: Source,
  kind: Kind,
  request: Request,
  size: StageSize,
) -> Offer {
  (survey, goal) = study(edit module, kind, request)
  plan = plan_or_refuse(survey, goal, request, size)
  checked = stages.carry_out(edit module, source.files, survey.layouts, plan)
  require_finished(edit module, kind, plan)

  headings = report.describe_stages(plan).map(lines => printable(lines) + "\n")
  patched = Set.of(checked.flat_map(stage => stage.paths))
  left_out = Set.of(module.left_out())
  Offer {
    patches: patches_of(checked, headings),
    description: headings.join("") + printable(report.summary(plan, survey.layouts)),
    warnings: warnings.about(plan, survey.layouts, source.files, patched, left_out),
  }
}
