// A context is followed to a callback that it's passed to, even by way of a helper.
import server/scenarios { CommandResult }
import ../main { run_on }
import ../offers { hook_offer }

test "a placeholder is followed through a helper to a literal" with scenarios {
  code = `
    package main

    import "context"

    func Query() error { return nil }

    func Retry(ctx context.Context, try func(context.Context) error) error { return try(ctx) }

    func Load() error {
      return Retry(context.TODO(), func(ctx context.Context) error { return Query() })
    }

    func Other() error {
      return Retry(context.TODO(), func(ctx context.Context) error { return nil })
    }

    func main() {
      Load()
      Other()
    }
    `
  stdout = `
    Stage 1 of 1
      adds a context to m.Query (main.go:5)
      adds a context to m.Load (main.go:9)

    The plan changes 2 signatures in 1 stage. Each stage type-checks.
    A placeholder remains at the entry point m.main (main.go:17).

    `
  expect run_on(code, "--entry m.main") == CommandResult { stdout }
}

test "a placeholder is followed through a helper to a named function" with scenarios {
  code = `
    package main

    import "context"

    func Query(ctx context.Context) error { return nil }

    func Retry(ctx context.Context, try func(context.Context) error) error { return try(ctx) }

    func Load() error { return Retry(context.TODO(), Query) }

    func Page() error { return Load() }

    func main() { Page() }
    `
  stdout = `
    Stage 1 of 2
      adds a context to m.Load (main.go:9)
      leaves a placeholder in m.Page until stage 2

    Stage 2 of 2
      adds a context to m.Page (main.go:11)

    The plan changes 2 signatures in 2 stages. Each stage type-checks.
    A placeholder remains at the entry point m.main (main.go:13).

    `
  expect run_on(code, "--entry m.main --stage-size 1") == CommandResult { stdout }
}

test "a placeholder is followed to a literal that's started by go" with scenarios {
  code = `
    package main

    import "context"

    func Query() {}

    func Start(ctx context.Context) {
      go func(ctx context.Context) { Query() }(ctx)
    }

    func Serve(ctx context.Context) { Start(context.TODO()) }

    func main() { Serve(context.Background()) }
    `
  stdout = `
    Stage 1 of 1
      adds a context to m.Query (main.go:5)
      replaces placeholders in m.Serve (main.go:11)

    The plan changes 1 signature in 1 stage. Each stage type-checks.

    `
  expect run_on(code) == CommandResult { stdout }
}

test "a placeholder in front of a local callback needs an entry point" with scenarios {
  code = `
    package main

    import "context"

    func Query() {}

    func Load() {
      step := func(ctx context.Context) { Query() }
      step(context.TODO())
    }

    func main() { Load() }
    `
  result = run_on(code)
  expect result.exit_code == 1 and result.stdout == "" and result.stderr.contains("m.main")
}

test "a helper from outside the module passes its context to a callback" with scenarios {
  code = `
    package main

    import (
      "context"
      "runtime/pprof"
    )

    func Query() {}

    func Load() {
      work := func(ctx context.Context) { Query() }
      pprof.Do(context.TODO(), pprof.Labels("job", "load"), work)
    }

    func main() { Load() }
    `
  stdout = `
    Stage 1 of 1
      adds a context to m.Query (main.go:8)
      adds a context to m.Load (main.go:10)

    The plan changes 2 signatures in 1 stage. Each stage type-checks.
    A placeholder remains at the entry point m.main (main.go:15).

    `
  expect run_on(code, "--entry m.main") == CommandResult { stdout }
}

test "a caller that chose its callback's context is left alone" with scenarios {
  code = `
    package main

    import "context"

    func Query() error { return nil }

    func Log(ctx context.Context) {}

    func Retry(ctx context.Context, try func(context.Context) error) error { return try(ctx) }

    func Warm() error {
      Log(context.TODO())
      return Retry(context.Background(), func(ctx context.Context) error { return Query() })
    }

    func main() { Warm() }
    `
  stdout = `
    Stage 1 of 1
      adds a context to m.Query (main.go:5)

    The plan changes 1 signature in 1 stage. Each stage type-checks.

    `
  expect run_on(code) == CommandResult { stdout }
}

// Gives `first` a callback that's on the way, and `second` one that isn't, by `call`. Returns those
// of the two that are threaded.
fn threaded_by(helper: Str, call: Str = "help(context.TODO(), FUNC)") -> Text {
  code = "{helper}; type Op func(C); var last Op; func with(c C) \{ slow() }; func quick(C) \{}"
    + "\nfunc first() \{ {call.replace("FUNC", "with")} }"
    + "\nfunc second() \{ {call.replace("FUNC", "quick")} }"
  description = hook_offer(code).description
  ["first", "second"].filter(name => description.contains("m.{name} ")).join(" ")
}

test "a helper that only calls its callback is judged at each call to it" {
  helper = each(
    `func help(c C, f func(C)) { if f != nil { go f(c) } }`,
    `func help(c C, f Op) { defer func() { f(c) }(); last(c) }`,
    `func help(c C, all ...Op) { for _, f := range all[1:] { f(c) } }`,
    `func help[A any](c A, f func(A)) { f(c) }; var _ = help[int]`,
    `func help(c C, f Op) { if f == nil { f = quick }; go func(k C) { f(k) }(c) }`,
    `func help(c C, f Op) { inner(c, func(k C) { f(k) }) }; func inner(c C, g Op) { g(c) }`,
    `var help = func(c C, f Op) { f(c) }`,
    `type I interface{ M(C, Op) }; type T int; func (T) M(c C, f Op) { f(c) }; var help = I(T(0)).M`,
  )
  expect threaded_by(helper) == "first"
}

test "that holds however the callback is written" {
  call = each(
    `help(context.TODO(), Op(FUNC))`,
    `help(context.TODO(), func(k C) { FUNC(k) })`,
    `s := struct{ f func(C) }{FUNC}; help(context.TODO(), s.f)`,
    `help(context.TODO(), func() func(C) { return FUNC }())`,
  )
  expect threaded_by(`func help(c C, f Op) { f(c) }`, call) == "first"
}

test "a helper that does more is judged by the calls through its hook" {
  (helper, threaded) = each(
    (`func help(c C, f Op) { last = f; f(c) }`, "first second"),
    (`func help(c C, f Op) { inner(c, f) }; func inner(c C, g Op) { g(c) }`, "first second"),
    (`func help(c C, f Op) { last = f }; func later() { last(context.Background()) }`, ""),
    (`func help(c C, f func(C)) { last = func(k C) { f(k) } }`, ""),
    (
      `type J struct{ c C; f Op }; var j J; func help(c C, f Op) { j = J{c, f} }; func run() { j.f(j.c) }`,
      "first second",
    ),
  )
  expect threaded_by(helper) == threaded
}

test "a helper that puts its callback in an interface does more than call it" {
  helper = `
    type I interface{ Run(C) }; func (f Op) Run(c C) { f(c) }
    var kept I; func help(c C, f Op) { kept = f }; func later() { kept.Run(GIVEN) }
    `
  expect threaded_by(helper.replace("GIVEN", "context.Background()")) == ""
  code = "{helper.replace("GIVEN", "context.TODO()")}; type Op func(C)"
    + `; func first() { help(context.Background(), func(C) { slow() }) }`
  expect hook_offer(code).description.contains("adds a context to x.io/m.later ")
  expect threaded_by(helper.replace("GIVEN", "nil").replace("kept = f", "I(f).Run(c)"))
    == "first second"
}
