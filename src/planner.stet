// The whole job, from a loaded module to patches that are ready to write.
import printf
import ./golang { Kind, Module, Source }
import ./plans { Plan, StageSize }
import ./report
import ./requests { Request }
import ./roles
import ./stages

pub data Patch { name: Text, bytes: List<u8> }

pub data Offer { patches: List<Patch>, description: Text, warnings: List<Text> }

pub data NoPlan { reasons: List<Text> }

// Names come from the module, so they aren't trusted to stay on their lines.
pub fn printable(lines: [Text]) -> Text {
  lines.map(line => "{printf.replace_control_chars(line)}\n").join("")
}

// Surveys what the last stage leaves as if it were a new module. It can't need any more changes.
fn is_finished(edit module: Module, kind: Kind, request: Request) -> Bool {
  code = request.unpinned(module.survey(kind).code)
  plan = Plan(code, request.goal_in(code), 1) catch roles.Blocked(_) { return false }
  plan.stages.is_empty()
}

pub fn offer(
  take module: Module,
  source: Source,
  kind: Kind,
  request: Request,
  size: StageSize,
) -> Offer {
  survey = module.survey(kind)
  code = request.unpinned(survey.code)
  goal = request.goal_in(code)
  plan = Plan(code, goal, size) catch roles.Blocked(blocked) {
    fail NoPlan {
      reasons: blocked.obstacles.flat_map(obstacle => report.explain(code, goal.targets, obstacle)),
    }
  }

  checked = stages.carry_out(edit module, source.files, survey.layouts, plan)
  if not is_finished(edit module, kind, request) { panic("the last stage left work undone") }

  // The names sort in the order that the patches are applied.
  digits = max(3, "{checked.size}".size)
  var patches = List<Patch>(), description = "", patched = Set<Text>()
  for at, lines in report.describe_stages(plan) {
    heading = printable(lines) + "\n"
    name = "stage-{(at + 1).zero_pad(digits)}.patch"
    patches.push(Patch { name, bytes: concat([heading, checked[at].diff]) })
    description.add(heading)
    patched.extend(checked[at].paths)
  }

  Offer {
    patches,
    description: description + printable(report.summary(plan)),
    warnings: report.warnings(plan, source.files, patched, Set.of(module.left_out())),
  }
}
