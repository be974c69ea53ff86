// The planner's last check, and whole plans for generated modules.
import ./offers { final_line, offer_for }
import ./sketches { Id, Stroke, is_joined, sketch }

test "the last check notices a missing context, or a placeholder that's left" {
  (code, goal) = sketch([:chain(2), :entry(2)])
  plan = Plan(code, goal, 1)
  expect is_finished(plan, sketch([:context(0), :context(1), :placeholder(2)]).0)
  expect not is_finished(plan, sketch([:context(0), :placeholder(2)]).0)
  expect not is_finished(plan, sketch([:context(0), :context(1), :placeholder(each(1, 3))]).0)
  expect not is_finished(plan, sketch([:context(0), :context(1), :context(each(2, 3))]).0)
}

// Writes a sketch as Go, with a line for each function. Function n is a method of the type Tn. Tied
// functions get the same name, and an interface that has it.
fn as_go(code: CallGraph) -> List<Text> {
  var names = List.filled_by(8, id => id)
  for tie in code.ties {
    (from, to) = (names[tie.first], names[tie.second])
    for edit name in names {
      if name == from { name = to }
    }
  }

  var lines = List<Text>()
  for id, function in code.functions {
    var body = if function.has_placeholder { "_ = context.TODO(); " } else { "" }
    for call in code.calls.filter(call => call.caller == id) {
      at_hand = if function.has_context { "c" } else { "context.Background()" }
      context = if code.functions[call.callee].has_context { ", {at_hand}" } else { "" }
      body.add("T{call.callee}\{}.M{names[call.callee]}(1{context}); ")
    }

    parameters = if function.has_context { "n int, c context.Context" } else { "n int" }
    lines.push("func (T{id}) M{names[id]}({parameters}) \{ {body}}")
    if names[id] == id { lines.push("type I{id} interface\{ M{id}({parameters}) }") }
    lines.push("type T{id} struct\{}")
    if not function.pins.is_empty() { lines.push("var _ = T{id}.M{names[id]}") }
  }

  lines
}

test "generated modules are refused for a reason, or end as the spec says" (
  strokes: List<Stroke>,
  extra: Id,
) {
  set_time_limit(120s)
  (code, goal) = sketch(strokes)
  lines = as_go(code)
  request = Request {
    targets: goal.targets.map(id => "m.T{id}.*"),
    entries: goal.entries.keys().map(id => "m.T{id}.*"),
  }

  sample = "-- a.go\npackage m\nimport \"context\"\nvar  _ context.Context\n{lines.join("\n")}"
  patches = offer_for(sample, request, 1 + extra).patches catch NoPlan(_) {
    expect strokes.any(stroke => stroke is :pin(_) | :entry(_))
    return
  }

  for id, function in code.functions {
    start = "func (T{id})"
    before = lines.first_where(line => line.starts_with(start)) else panic("each has a line")
    after = final_line(patches, start) else before
    contexts = after.count("context.Context")
    expect contexts <= 1
    if function.has_context or goal.targets.has(id) { expect contexts == 1 }
    if goal.entries.has(id) {
      expect contexts == before.count("context.Context")
    } else if after != before or goal.targets.has(id) {
      expect not after.contains("TODO")
    }
  }
}

// The functions of a sketch whose lines a patch gives a context parameter.
fn signatures_in(patch: Patch) -> List<Size> {
  text = patch.bytes.utf8_lossy()
  ids: List<Size> = [0, 1, 2, 3, 4, 5, 6, 7]
  ids.filter(id => {
    before = text.lines().first_where(line => line.starts_with("-func (T{id})")) else return false
    after = final_line([patch], "func (T{id})") else return false
    after.count("context.Context") > before.count("context.Context")
  })
}

type Join = call(Id, Id) | tie(Id, Id)
type Joins = List<Join> where it.size <= 10

// This reads the patches' own text, and compares it with how the module was put together.
test "each patch changes the signatures that are needed, in whole groups that fit" (
  joins: Joins,
  top: Id,
  extra: Id,
) {
  set_time_limit(120s)
  strokes = joins.map(join => match join {
    :call(caller, callee) => Stroke.call(caller, callee)
    :tie(first, second) => Stroke.tie(first, second)
  })

  (code, _) = sketch(strokes + [Stroke.chain(top)])
  waits = code.calls.map(call => (call.caller, call.callee))
    + code.ties.flat_map(tie => [(tie.first, tie.second), (tie.second, tie.first)])
  size = 1 + extra / 2
  sample = "-- a.go\npackage m\nvar  _ int\n{as_go(code).join("\n")}"
  patches = offer_for(sample, Request { targets: ["m.T0.*"] }, size).patches
  stages = patches.map(signatures_in)

  for id in 0..8 {
    expect stages.count(stage => stage.has(id)) == if is_joined(waits, id, 0) { 1 } else { 0 }
  }

  for at, stage in stages {
    // The interfaces' methods count toward the size too.
    interfaces = patches[at].bytes.utf8_lossy().count("\n+type I")
    expect stage.size + interfaces <= size or stage.all(a => stage.all(b => is_joined(waits, a, b)))
    for later in stages[at + 1..] {
      expect not stage.any(a => later.any(b => is_joined(waits, a, b)))
    }
  }
}
