import ./sketches { plan_for }

test "generated files and files of other builds get warnings, if the plan affects them" {
  generated = "// Code generated by mocks. DO NOT EDIT.\n"
  files = [
    File { path: "mock.go", text: generated },
    File { path: "enum.go", text: generated },
    File { path: "a_plan9.go", text: "p.f1()" },
    File { path: "b_plan9.go", text: "p.f10(f2())" },
  ]
  patched: List<Text> = ["mock.go"]
  left_out: List<Text> = ["a_plan9.go", "b_plan9.go"]
  expect about(plan_for([:chain(1)]), [], files, Set.of(patched), Set.of(left_out)) == [
    "mock.go is generated, so change its generator too",
    "a_plan9.go may use f1, but isn't in this build, so it's not patched or checked",
  ]
}

// A plan changes f1, and none of the others.
table Word  | code: Str {
  changed   | "f1"
  unchanged | "f2"
  longer    | "f10"
  prefixed  | "_f1"
  accented  | "éf1"
}

test "another build's file gets a warning just if a changed name is a whole word in it" (
  words: List<(Word, u8)>,
) {
  gaps = ["(", ")", "[", ".", ",", " ", "\t", "\n", "\r\n", "}", ":", "=", "/*", "\"", "“", "—"]
  text = words.map(((word, gap)) => "{gaps[gap % 16]}{word.code}").join("")
  left_out: List<Text> = ["a_plan9.go"]
  files = [File { path: "a_plan9.go", text }]
  expect about(plan_for([:chain(1)]), [], files, Set(), Set.of(left_out)).size
    == if words.any(((word, _)) => word == :changed) { 1 } else { 0 }
}
