import ./sketches { Stroke, sketch }

fn plan_for(strokes: [Stroke]) -> Plan {
  (code, goal) = sketch(strokes)
  Plan(code, goal, 2)
}

test "a stage lists its groups, and the placeholders at its edge" {
  plan = plan_for([:chain(4), :tie(0, 5), :context(2), :placeholder(2), :placeholder(3), :entry(4)])
  expect describe_stages(plan).map(lines => lines.join("\n")).join("\n") == `
    Stage 1 of 3
      together, since they share an interface or a recursion:
        adds a context to f0 ()
        adds a context to f5 ()
      leaves a placeholder in f1 until stage 2
    Stage 2 of 3
      adds a context to f1 ()
      replaces placeholders in f2 ()
    Stage 3 of 3
      adds a context to f3 ()
    `
  expect summary(plan, []) == [
    "The plan changes 4 signatures in 3 stages. Each stage type-checks.",
    "A placeholder remains at the entry point f4 ().",
  ]
}

test "an entry point is suggested, except for a target" {
  (code, _) = sketch([:pin(0), :pin(1)])
  expect explain(code, [0], :pinned(1)).last() == "  To allow a placeholder there, pass --entry f1"
  expect explain(code, [0], :pinned(0)).size == 2
}

test "generated files and files of other builds get warnings, if the plan affects them" {
  generated = "// Code generated by mocks. DO NOT EDIT.\n"
  files = [
    File { path: "mock.go", text: generated },
    File { path: "enum.go", text: generated },
    File { path: "a_plan9.go", text: "p.f1()" },
    File { path: "b_plan9.go", text: "p.f10(f2())" },
  ]
  patched: List<Text> = ["mock.go"]
  left_out: List<Text> = ["a_plan9.go", "b_plan9.go"]
  expect warnings(plan_for([:chain(1)]), files, Set.of(patched), Set.of(left_out)) == [
    "mock.go is generated, so change its generator too",
    "a_plan9.go may use f1, but isn't in this build, so it's not patched or checked",
  ]
}

// A plan changes f1, and none of the others.
table Word  | code: Str {
  changed   | "f1"
  unchanged | "f2"
  longer    | "f10"
  prefixed  | "_f1"
  accented  | "éf1"
}

test "another build's file gets a warning just if a changed name is a whole word in it" (
  words: List<(Word, u8)>,
) {
  gaps = ["(", ")", "[", ".", ",", " ", "\t", "\n", "\r\n", "}", ":", "=", "/*", "\"", "“", "—"]
  text = words.map(((word, gap)) => "{gaps[gap % 16]}{word.code}").join("")
  left_out: List<Text> = ["a_plan9.go"]
  files = [File { path: "a_plan9.go", text }]
  expect warnings(plan_for([:chain(1)]), files, Set(), Set.of(left_out)).size
    == if words.any(((word, _)) => word == :changed) { 1 } else { 0 }
}
