// With --entry-context, an entry point passes its own variable. test/entries.py judges this on
// generated code.
import server/scenarios { CommandResult }
import ../golang { Kind }
import ../main { run_on }
import ../offers { final_line, offer_for, one_file, with_entry_context }
import ../planner { Offer }
import ../plans { StageSize }
import ../requests { Request }
import ../samples { load }

test "an entry point passes the context that it has made" with scenarios {
  code = `
    package main

    import (
      "context"
      "os"
      "os/signal"
    )

    func Query() {}

    func Serve() { Query() }

    func main() {
      ctx, stop := signal.NotifyContext(context.Background(), os.Interrupt)
      context.AfterFunc(ctx, func() { println("bye") })
      defer stop()
      Serve()
    }
    `
  stdout = `
    Stage 1 of 2
      adds a context to m.Query (main.go:9)
      leaves a placeholder in m.Serve until stage 2

    Stage 2 of 2
      adds a context to m.Serve (main.go:11)

    The plan changes 2 signatures in 2 stages. Each stage type-checks.
    m.main passes its variable ctx at main.go:17.

    `
  expect run_on(code, "--entry m.main --entry-context --stage-size 1") == CommandResult { stdout }
}

test "an entry point only passes its variable if it's asked to" with scenarios {
  code = `
    package main

    import "context"

    func Query() {}

    func main() {
      ctx := context.Background()
      println(ctx.Err())
      Query()
    }
    `
  stdout = `
    Stage 1 of 1
      adds a context to m.Query (main.go:5)

    The plan changes 1 signature in 1 stage. Each stage type-checks.
    A placeholder remains at the entry point m.main (main.go:7).

    `
  expect run_on(code, "--entry m.main") == CommandResult { stdout }
}

test "each call passes the variable that's declared last" with scenarios {
  code = `
    package main

    import "context"

    func Query() {}

    func main() {
      root := context.Background()
      Query()
      for i := 0; i < 2; i++ {
        ctx := context.WithValue(root, "try", i)
        println(ctx.Value("try"))
        Query()
        Query()
      }
      Query()
    }
    `
  stdout = `
    Stage 1 of 1
      adds a context to m.Query (main.go:5)

    The plan changes 1 signature in 1 stage. Each stage type-checks.
    m.main passes its variable root at main.go:9.
    m.main passes its variable ctx at main.go:13.

    `
  expect run_on(code, "--entry m.main --entry-context") == CommandResult { stdout }
}

test "a variable isn't passed in its own declaration" with scenarios {
  code = `
    package main

    import "context"

    func Query() string { return "" }

    func main() {
      ctx := context.WithValue(context.Background(), "user", Query())
      println(ctx.Value("user"))
      Query()
    }
    `
  stdout = `
    Stage 1 of 1
      adds a context to m.Query (main.go:5)

    The plan changes 1 signature in 1 stage. Each stage type-checks.
    A placeholder remains at the entry point m.main (main.go:7).
    m.main passes its variable ctx at main.go:10.

    `
  expect run_on(code, "--entry m.main --entry-context") == CommandResult { stdout }
}

test "a package's variable, a wider type and a hidden name aren't passed" with scenarios {
  code = `
    package main

    import "context"

    var global = context.Background()

    type wrapped struct{ context.Context }

    func Query() {}

    func main() {
      w := wrapped{global}
      ctx := context.Background()
      println(w.Err(), ctx.Err())
      if ctx := 1; ctx > 0 {
        Query()
      }
    }
    `
  stdout = `
    Stage 1 of 1
      adds a context to m.Query (main.go:9)

    The plan changes 1 signature in 1 stage. Each stage type-checks.
    A placeholder remains at the entry point m.main (main.go:11).

    `
  expect run_on(code, "--entry m.main --entry-context") == CommandResult { stdout }
}

test "tests pass their variables, and other functions don't" with scenarios {
  code = `
    package main

    import "context"

    func Query() {}

    func Load() {
      own := context.Background()
      println(own.Err())
      Query()
    }

    func main() { Load() }
    `
  other = `
    package main

    import (
      "context"
      "testing"
    )

    func TestMade(t *testing.T) {
      ctx := context.Background()
      t.Log(ctx)
      t.Run("inner", func(t *testing.T) {
        Load()
      })
    }

    func TestWritten(t *testing.T) {
      c := context.TODO()
      t.Log(c)
      Load()
    }

    func TestBare(t *testing.T) { Load() }
    `
  stdout = `
    Stage 1 of 1
      adds a context to m.Query (main.go:5)
      adds a context to m.Load (main.go:7)

    The plan changes 2 signatures in 1 stage. Each stage type-checks.
    A placeholder remains at the entry point m.main (main.go:13).
    A placeholder remains at the entry point m.TestWritten (main_test.go:16).
    A placeholder remains at the entry point m.TestBare (main_test.go:22).
    m.TestMade passes its variable ctx at main_test.go:12.
    m.TestWritten passes its variable c at main_test.go:19.

    `
  expect run_on(code, "--entry m.main --entry-context --entry-tests", [("m/main_test.go", other)])
    == CommandResult { stdout }
}

test "a variable of your own context type is passed" with scenarios {
  code = `
    package main

    import (
      "context"

      "m/scope"
    )

    func Query() {}

    func main() {
      s := &scope.Scope{Name: "main"}
      ctx := context.Background()
      println(s.Name, ctx.Err())
      Query()
    }
    `
  other = `
    package scope

    type Scope struct{ Name string }

    func None() *Scope { return &Scope{} }
    `
  stdout = `
    Stage 1 of 1
      adds a context to m.Query (main.go:9)

    The plan changes 1 signature in 1 stage. Each stage type-checks.
    m.main passes its variable s at main.go:15.

    `
  expect run_on(
    code,
    "--entry m.main --entry-context --context *m/scope.Scope --placeholder m/scope.None",
    [("m/scope/scope.go", other)],
  ) == CommandResult { stdout }
}

test "an entry point passes over a failed context" with scenarios {
  code = `
    package main

    import (
      "context"
      "io"
    )

    func Query() {}

    func Ping(ctx context.Context) {}

    func Begin(ctx context.Context) (context.Context, error) { return nil, io.EOF }

    func main() {
      root := context.Background()
      ctx, err := Begin(root)
      if err == io.EOF {
        Query() // failed
        return
      }
      if err != nil {
        return
      }
      Ping(ctx)
      Query() // begun
    }
    `
  stdout = `
    Stage 1 of 1
      adds a context to m.Query (main.go:8)

    The plan changes 1 signature in 1 stage. Each stage type-checks.
    m.main passes its variable root at main.go:18.
    m.main passes its variable ctx at main.go:25.

    `
  expect run_on(code, "--entry m.main --entry-context") == CommandResult { stdout }
}

// For each call to `slow` in some code, its variable, or - if it has none.
fn variables_in(code: Str) -> Text {
  sample = `
    -- a.go
    package m
    import ("context"; "os")
    type C = context.Context
    type Wider interface{ C; More() }
    type Named C
    var global, yes = context.Background(), os.Args == nil
    func slow(...any) C { return global }
    func load() (C, error) { return global, nil }

    `
  var module = load(sample + code)
  survey = module.survey(Kind {}, [], with_variables: true)
  expect survey.code == module.survey(Kind {}, [], with_variables: false).code
  survey.layouts[0].sites
    .filter(site => site.callee is some(id) and survey.code.functions[id].short_name() == "slow")
    .map(site => site.variable?.name else "-")
    .join(" ")
}

test "a call's variable is the last declared whose name means it there" {
  (body, names) = each(
    (`slow(); a := global; slow(a); b, c := a, a; slow(b, c); a = b; slow()`, "- a c c"),
    (`a := slow(); var b, c = slow(a), slow(); slow(b, c)`, "- a a c"),
    (`a := global; { a := slow(a); slow(a) }; { b := a; _ = b }; slow()`, "a a a"),
    (`a, b := global, global; _ = b; { slow(a); b := 1; slow(b) }; slow()`, "b a b"),
    (`a := global; _ = a; func(a int) { slow() }(1); { type a int; slow() }`, "- -"),
    (`a := global; go func() { slow(a); b := a; defer slow(b) }(); slow()`, "a b a"),
    (`if a := slow(); slow(a) == nil { slow() } else { slow() }; slow()`, "- a a a -"),
    (`for _, a := range []C{slow()} { slow(a) }`, "- a"),
    (
      `switch a := slow().(type) { case C: slow(a); case Wider: slow(); default: slow() }`,
      "- a - a",
    ),
    (`select { case a := <-map[C]chan C{}[slow()]: slow(a); default: slow() }`, "- a -"),
    (`var _ C = global; var _ func(a C); slow()`, "-"),
  )
  expect variables_in("func f() \{ {body} }") == names
}

test "it has to have exactly the context type, and be in a function that has no context" {
  code = each(
    `func f(w Wider) { a := global; slow(a) }`,
    `func f() { a := global; func(C) { slow(a) }(a) }`,
    `func f(all ...C) { a, b, c, d := Wider(nil), Named(global), any(global), &global; slow(a, b, c, d) }`,
    `func f[T C](all []T) { a := all[0]; slow(a) }`,
  )
  expect variables_in(code) == "-"
}

test "a named result counts, and so does a variable in an initializer's literal" {
  expect variables_in(`func f() (a C) { slow(); a = global; slow(); return }`) == "- a"
  expect variables_in(`var v = func() (a C) { slow(); b := global; return slow(b) }()`) == "- b"
}

test "a variable is passed over where it may be nil" {
  (body, names) = each(
    (`var b C; slow(); b = a; slow(b)`, "a b"),
    (`var b C; if yes { b = a }; slow(b)`, "a"),
    (`var b C; if yes { b = a } else { b = global }; slow(b)`, "b"),
    (`b, err := load(); if err != nil { slow(); os.Exit(1) }; slow(b)`, "a b"),
    (`b := global; slow(); if b == nil { slow(); return }; slow()`, "a a b"),
    (`b := a; slow(); if b == nil { slow(); return }; slow()`, "- - b"),
    (`a = nil; slow()`, "-"),
    (`drop := func() { a = nil }; reset := func() { drop() }; slow(); reset(); slow()`, "a -"),
    (`if yes { goto end }; return; end: slow()`, "a"),
    (`var b C; if yes { goto end }; b = a; return; end: slow(b)`, "a"),
    (`defer os.Exit(0); var b C; slow(b)`, "a"),
    (`defer os.Exit(0); func() (b C) { return slow() }()`, "a"),
    (`defer os.Exit(0); b := a; slow(b)`, "b"),
  )
  expect variables_in("func f() \{ a := global; _ = a; {body} }") == names
}

test "so is one that's only compared, or has a placeholder that isn't its function's" {
  (body, names) = each(
    (`b := context.TODO(); slow(a == b)`, "a"),
    (`b := context.TODO(); slow(a == b, b)`, "b"),
    (`b := func(C) C { return context.TODO() }(a); slow(b)`, "a"),
    (`b := func(c C) C { return c }(a); slow(b)`, "b"),
  )
  expect variables_in("func f() \{ a := global; {body} }") == names
}

test "a failure counts wherever it leads, but only if its own error is tested" {
  (body, names) = each(
    (`slow(b, err)`, "b"),
    (`slow(b, err); _, err = load(); if err != nil { slow() }`, "b b"),
    (`slow(b); if err != nil { return }; slow()`, "a b"),
    (`if err == os.ErrExist { return }; slow(b)`, "a"),
    (`if _, is := err.(*os.PathError); is { slow(b) }`, "a"),
    (`if os.NewSyscallError("", err) != nil { slow(); return }; slow(b)`, "a b"),
    (`var failed func(error) bool; if failed(err) { slow(); return }; slow(b)`, "a b"),
    (`err = os.NewSyscallError("", err); if err != nil { slow(); return }; slow(b)`, "a b"),
    (
      `if err != nil { return }; defer func() { if err != nil { slow(b) } }(); _, err = load()`,
      "b",
    ),
    (`defer func() { slow(b) }(); if b, err = load(); err != nil { os.Exit(1) }`, "b"),
    (`defer func() { slow(b) }(); if b, err = load(); err != nil { panic(1) }`, "a"),
    (`defer func() { slow(b, err) }(); defer func() { slow(); b = nil }()`, "a b"),
    (`f := func() { slow(b) }; if b, err = load(); err != nil { context.AfterFunc(a, f) }`, "a"),
    (`var s struct{ err error }; if b, s.err = load(); s.err != nil { slow(b, err) }`, "a"),
    (`switch c := any(b).(C).(type) { case nil: slow(c, err); default: slow() }`, "b c"),
  )
  expect variables_in("func f() \{ a := global; _ = a; b, err := load(); {body} }") == names
}

test "code that's only dead after a stub is planned as if the stub returned" {
  code = `func stub() { panic(1) }; func f() { stub(); var a C; slow(); a = global; slow(a) }`
  expect variables_in(code) == "- a"
}

// `code` begins on line 3.
fn entry_offer(code: Str, size: StageSize = 10, passes_variables: Bool = true) -> Offer {
  request = Request { ..with_entry_context, entries_pass_variables: passes_variables }
  rest = `
    func slow(...any) {}
    func fresh() C { return context.Background() }
    `
  offer_for(one_file("{code}\n{rest}"), request, size)
}

// The lines that follow "The plan changes".
fn closing_lines(offer: Offer) -> List<Text> {
  lines = offer.description.replace("x.io/m", "m").lines().map(line => "{line}")
  at = lines.find_where(line => line.starts_with("The plan changes")) else panic("there's a plan")
  copy lines[at + 1..]
}

test "an entry point passes its variable from the stage in which the callee changes" {
  code = `
    func middle() { c := fresh(); slow(c) }
    func Entry() { c := fresh(); slow(c); middle() }
    `
  patches = entry_offer(code, 1).patches
  expect final_line(patches[..1], "func middle")
    == `func middle() { c := fresh(); slow(context.TODO(), c) }`
  expect final_line(patches[..1], "func Entry")
    == `func Entry() { c := fresh(); slow(c, c); middle() }`
  expect final_line(patches, "func middle")
    == `func middle(ctx context.Context) { c := fresh(); slow(ctx, c) }`
  expect final_line(patches, "func Entry") == `func Entry() { c := fresh(); slow(c, c); middle(c) }`
}

test "it passes it through a hook, but not in a literal that has or gains a context" {
  code = `
    var hook = func() {}; func init() { hook = stored }; func stored() { slow() }
    func Entry() { c := fresh(); hook(); hook = func() { slow(c) }; func(k C) { slow() }(c) }
    func EntryWith(own C) { c := fresh(); slow(c) }
    var EntryValue = func() int { c := fresh(); slow(c); return 0 }()
    `
  offer = entry_offer(code)
  expect final_line(offer.patches, "func Entry(")
    == `func Entry() { c := fresh(); hook(c); hook = func(ctx context.Context) { slow(ctx, c) }; func(k C) { slow(k) }(c) }`
  expect final_line(offer.patches, "func EntryWith")
    == `func EntryWith(own C) { c := fresh(); slow(own, c) }`
  expect closing_lines(offer)
    == ["m.Entry passes its variable c at a.go:4.", "m.EntryValue passes its variable c at a.go:6."]
}

test "placeholders that were there stay, and keep their entry point's line unless they're compared" {
  code = `
    func slowWith(C) {}
    func EntryGiven() { c := fresh(); slowWith(context.TODO()); slow(c) }
    func EntryStray() { c := fresh(); slow(c); _ = context.TODO() }
    func EntryCompared() { c := fresh(); slow(c == context.TODO()) }
    `
  offer = entry_offer(code)
  expect final_line(offer.patches, "func EntryGiven")
    == `func EntryGiven() { c := fresh(); slowWith(context.TODO()); slow(c, c) }`
  expect closing_lines(offer) == [
    "A placeholder remains at the entry point m.EntryGiven (a.go:4).",
    "A placeholder remains at the entry point m.EntryStray (a.go:5).",
    "m.EntryGiven passes its variable c at a.go:4.",
    "m.EntryStray passes its variable c at a.go:5.",
    "m.EntryCompared passes its variable c at a.go:6.",
  ]
}

test "each variable gets a line for its first call that changes, in order of path and position" {
  sample = `
    -- z.go
    package m
    import "context"
    type T struct{}
    func (t T) Slow() T { return t }
    func quick(...any) {}
    func Entry() {
      c := context.Background(); quick(c)
      { c := c; quick(c); T{}.Slow() }
      T{}.Slow().
        Slow()
    }
    -- a/a.go
    package a
    import ("context"; "x.io/m")
    func Entry() { c := context.Background(); m.T{}.Slow(); _ = c }
    `
  expect closing_lines(offer_for(sample, Request { ..with_entry_context, targets: ["m.T.Slow"] }))
    == [
      "m/a.Entry passes its variable c at a/a.go:3.",
      "m.Entry passes its variable c at z.go:8.",
      "m.Entry passes its variable c at z.go:9.",
    ]
}

test "a file isn't given an import for a placeholder that it doesn't get" {
  sample = `
    -- a.go
    package m
    import "context"
    func slow() {}
    func fresh() context.Context { return context.Background() }
    -- b.go
    package m
    func  Entry() { context := fresh(); _ = context; slow() }
    `
  patch = offer_for(sample, with_entry_context).patches[0].bytes.utf8_lossy()
  expect patch.contains("_ = context; slow(context) }") and not patch.contains("+import")
}

test "there's a warning where an entry point passes a variable that has ended" {
  code = `
    func start(c C) (C, func()) { return context.WithCancel(c) }
    func EntryDone() { c := fresh(); slow(); <-c.Done(); slow(); slow() }
    func EntryStopped() { c, stop := start(fresh()); c = context.WithValue(c, 1, 1); stop(); slow() }
    func EntryDeferred() { c := fresh(); defer slow(); <-c.Done() }
    var EntryValue = func() int { c := fresh(); <-c.Done(); slow(); return 0 }()
    func EntryCareful() { c, stop := start(fresh()); defer stop(); slow(c) }
    func EntryShutdown() { c := fresh(); <-c.Done(); d, stop := start(fresh()); slow(d); stop() }
    func EntryReplaced() { c, stop := start(fresh()); c = context.TODO(); stop(); slow(c) }
    func gains() { c := fresh(); <-c.Done(); slow() }
    `
  offer = entry_offer(code)
  expect final_line(offer.patches, "func EntryDeferred")
    == `func EntryDeferred() { c := fresh(); defer slow(c); <-c.Done() }`
  expect offer.warnings == [
    "x.io/m.EntryDone passes on its context at a.go:4, after it has ended",
    "x.io/m.EntryStopped passes on its context at a.go:5, after it has ended",
    "x.io/m.EntryDeferred passes on its context at a.go:6, after it has ended",
    "x.io/m.EntryValue passes on its context at a.go:7, after it has ended",
  ]
  expect entry_offer(code, passes_variables: false).warnings == []
}

test "there's a warning for a stored literal that keeps an entry point's variable" {
  code = `
    var hook func()
    func EntryKept() { c := fresh(); hook = func() { slow(c); slow() } }
    func EntryDerived() { c := fresh(); hook = func() { d := context.WithValue(c, 1, 1); slow(d) } }
    func EntryOwn() { c := fresh(); hook = func() { d := fresh(); slow(c, d) } }
    func EntryLate() { hook = func() { slow() }; c := fresh(); _ = c }
    func EntryLocal() { c := fresh(); f := func() { slow(c) }; f() }
    `
  expect entry_offer(code).warnings == [
    "x.io/m.EntryKept gives its context to a literal at a.go:4 that's stored in x.io/m.hook",
    "x.io/m.EntryDerived gives its context to a literal at a.go:5 that's stored in x.io/m.hook",
  ]
  expect entry_offer(code, passes_variables: false).warnings == []
}
