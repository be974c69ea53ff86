import ./sketches { plan_for, sketch }

test "a stage lists its groups, and the placeholders at its edge" {
  plan = plan_for([:chain(4), :tie(0, 5), :context(2), :placeholder(2), :placeholder(3), :entry(4)])
  expect describe_stages(plan).map(lines => lines.join("\n")).join("\n") == `
    Stage 1 of 3
      together, since they share an interface or a recursion:
        adds a context to f0 ()
        adds a context to f5 ()
      leaves a placeholder in f1 until stage 2
    Stage 2 of 3
      adds a context to f1 ()
      replaces placeholders in f2 ()
    Stage 3 of 3
      adds a context to f3 ()
    `
  expect summary(plan, []) == [
    "The plan changes 4 signatures in 3 stages. Each stage type-checks.",
    "A placeholder remains at the entry point f4 ().",
  ]
}

test "an entry point is suggested, except for a target" {
  (code, _) = sketch([:pin(0), :pin(1)])
  expect explain(code, [0], :pinned(1)).last() == "  To allow a placeholder there, pass --entry f1"
  expect explain(code, [0], :pinned(0)).size == 2
}
