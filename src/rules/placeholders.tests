// Which of the placeholders that were already there are replaced, and which stay.
import server/scenarios { CommandResult }
import ../main { run_on }
import ../rewrite { new_lines }

test "old placeholders are replaced on the way to a target, and nowhere else" {
  code = `
    import "context"
    func slow(ctx context.Context) { if ctx == nil { ctx = context.TODO() } }
    func middle() { slow(context.TODO()) }
    func top(c context.Context) { middle(); slow(context.TODO()) }
    func detached() { slow(context.Background()) }
    func unrelated() { _ = context.TODO() }
    `
  expect new_lines(code) == `
    func middle(ctx context.Context) { slow(ctx) }
    func top(c context.Context) { middle(c); slow(c) }
    `
}

test "a placeholder that overwrites a context is replaced" {
  code = `
    import "context"
    func slow(context.Context) {}
    func own(c context.Context) { c = context.TODO(); slow(c) }
    func inner(c context.Context) { { c := context.Background(); c = context.TODO(); slow(c) } }
    `
  expect new_lines(code) == `
    func own(c context.Context) { c = c; slow(c) }
    func inner(ctx context.Context) { { c := context.Background(); c = ctx; slow(c) } }
    `
}

test "a variable keeps its type when its placeholder gives way to a wider context" {
  code = `
    import "context"
    type Request struct{ context.Context }
    func slow(context.Context) {}
    func top(r *Request) { c := context.TODO(); c, stop := context.WithCancel(c); slow(c); stop() }
    `
  expect new_lines(code)
    == `func top(r *Request) { c := context.Context(r); c, stop := context.WithCancel(c); slow(c); stop() }`
}

test "any context can replace a placeholder, wherever that's written" {
  receives = each(
    `(v context.Context) { USE }`,
    `(v *Request) { USE }`,
    `(v interface{ context.Context; User() }) { USE }`,
    `[C context.Context](v C) { USE }`,
    `(v context.Context) { { v := Request{v}; USE; _ = v } }`,
  )

  use = each(
    "c := TODO; c = other; slow(c)",
    "var n, c = 1, (TODO); c = other; slow(c); _ = n",
    "c := first(TODO, other); slow(c)",
    "c := first(TODO); c = other; slow(c)",
    "switch c := TODO.(type) \{ case Request: slow(c) }",
    "slow(TODO)",
  )

  code = `
    import "context"
    type Request struct{ context.Context }
    var other context.Context
    func first[A any](all ...A) A { return all[0] }
    func slow(context.Context) {}
    func top
    `
  lines = new_lines(code + receives.replace("USE", use.replace("TODO", "context.TODO()")))
  expect lines.starts_with("func top") and not lines.contains("TODO")
  if use == "slow(TODO)" { expect lines.contains("slow(v)") }
}

test "a placeholder that stands in for a nil context stays" {
  code = `
    import "context"
    func slow(context.Context) {}
    func derived(c context.Context) { if c == nil { c = context.WithoutCancel(context.TODO()) }; slow(c) }
    func again(c context.Context) { if c == nil { again(context.TODO()); return }; slow(c) }
    func first(c context.Context) { d := context.TODO(); if c != nil { d = c }; slow(d) }
    func copied(c context.Context) { d := c; if d == nil { d = context.TODO() }; slow(d) }
    `
  expect new_lines(code) == ""
}

test "a placeholder that's only compared with stays" {
  code = `
    import "context"
    func slow(context.Context) {}
    func top(c context.Context) { if c == context.TODO() { c = context.Background() }; slow(c) }
    `
  expect new_lines(code) == ""
}

test "a placeholder stays in a variable that's only compared" {
  code = `
    import "context"
    func slow() {}
    func load(ctx context.Context) {
      todo := context.TODO()
      if ctx == todo { return }
      slow()
    }
    `
  expect new_lines(code) == `
    func slow(ctx context.Context) {}
      slow(ctx)
    `
}

test "a variable isn't only compared if the plan passes it" {
  code = `
    import "context"
    func slow() {}
    func load(ctx context.Context, all []context.Context) {
      for _, ctx := range all {
        if ctx == nil { ctx = context.TODO() }
        slow()
      }
    }
    `
  expect new_lines(code) == `
    func slow(ctx context.Context) {}
    func load(ctx2 context.Context, all []context.Context) {
        if ctx == nil { ctx = ctx2 }
        slow(ctx)
    `
}

test "a placeholder in a variable that's only compared isn't listed as replaced" with scenarios {
  code = `
    package main

    import "context"

    func Query() {}

    func Load(ctx context.Context) {
      todo := context.TODO()
      if ctx == todo {
        return
      }
      Query()
    }

    func main() { Load(context.Background()) }
    `
  stdout = `
    Stage 1 of 1
      adds a context to m.Query (main.go:5)

    The plan changes 1 signature in 1 stage. Each stage type-checks.

    `
  expect run_on(code, "--entry m.main") == CommandResult { stdout }
}
