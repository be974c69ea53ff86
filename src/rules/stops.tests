// Which calls are taken not to return, so that the code after them is ruled out.
import server/scenarios { CommandResult }
import ../main { run_in, run_on }
import ../offers { final_line, offer_for, with_entry_context }
import ../planner { NoPlan }

test "a helper that returns hides no ending, even if it's named FatalIf" with scenarios {
  code = `
    package main

    import (
      "context"
      "log"
    )

    func Query() {}

    func Lookup(ctx context.Context) { Query() }

    func FatalIf(err error) {
      if err != nil {
        log.Fatal(err)
      }
    }

    func Handle(ctx context.Context) {
      FatalIf(nil)
      c := context.TODO()
      if ctx != nil {
        c = ctx
      }
      Lookup(c)
    }

    func Strict(ctx context.Context) {
      if ctx == nil {
        log.Fatal("none")
      }
      Query()
    }

    func Drain(ctx context.Context) {
      FatalIf(nil)
      <-ctx.Done()
      Query() // late
    }

    func main() { Strict(context.Background()) }
    `
  stdout = `
    Stage 1 of 1
      adds a context to m.Query (main.go:8)

    The plan changes 1 signature in 1 stage. Each stage type-checks.

    `
  stderr = `
    ctxplan: warning: m.Drain passes on its context at main.go:37, after it has ended

    `
  expect run_on(code, "--entry m.main") == CommandResult { stdout, stderr }
}

test "a vendored logger's Fatal doesn't rule out nil" with scenarios {
  code = `
    package m

    import (
      "context"

      "example.com/logger"
    )

    func Query() {}

    func Handle(ctx context.Context) {
      if ctx == nil {
        logger.Fatal("none")
      }
      Query()
    }
    `
  logger = `
    package logger

    func Fatal(text string) { panic(text) }
    `
  stderr = `
    ctxplan: there's no plan, because:
      m.Handle (lib.go:11) would pass on its context at lib.go:15, where it may be nil
        Rule that out first, with a default or an early return

    `
  files: List<(Str, Str)> = [
    ("m/go.mod", "module m\n\ngo 1.22\n\nrequire example.com/logger v1.0.0\n"),
    ("m/lib.go", code),
    (
      "m/vendor/modules.txt",
      "# example.com/logger v1.0.0\n## explicit; go 1.22\nexample.com/logger\n",
    ),
    ("m/vendor/example.com/logger/logger.go", logger),
  ]
  expect run_in(files, "--target m.Query") == CommandResult { exit_code: 1, stderr }
}

// All that comes of a plan: its patch and its warnings, or why there's none.
fn outcome_of(helper: Str, body: Str) -> Text {
  sample = `
    -- a.go
    package m
    import ("context"; "log"; "os"; "runtime"; "testing")
    type C = context.Context
    var yes, t, _, _ = os.Args == nil, testing.TB(nil), log.Flags, runtime.GC
    func slow(...any) {}
    func slowWith(C) {}
    func Entry() { c := context.Background(); _ = c; BODY }
    func Handle(c C) { BODY }

    `.replace("BODY", body)
  made = offer_for(sample + helper, with_entry_context) catch NoPlan(refusal) {
    return refusal.reasons.join("\n")
  }

  changed = ["func Entry", "func Handle"].filter_map(start => final_line(made.patches, start))
  (changed + made.warnings).join("\n")
}

test "a call that may return is planned as if it weren't there, whatever its name" {
  set_time_limit(120s)
  name = each("Must", "Fatal", "FatalIf", "Exit", "panic")
  (helper, call) = each(
    (`func NAME() { if yes { log.Fatal() } }`, `NAME()`),
    (`func NAME() { if yes { return }; os.Exit(1) }`, `NAME()`),
    (`func NAME() { for { if yes { break }; NAME() } }`, `NAME()`),
    (`func NAME() { _ = yes && stop() }; func stop() bool { select {} }`, `NAME()`),
    (`func NAME() { defer func() { recover() }(); log.Panic() }`, `NAME()`),
    (`func NAME() { defer calm(); log.Panic() }; func calm() { recover() }`, `NAME()`),
    (`func NAME() { _ = func() { os.Exit(1) } }`, `NAME()`),
    (`func NAME() { runtime.Goexit() }`, `go NAME()`),
    (`func NAME() { os.Exit(1) }`, `defer NAME()`),
    (`type E struct{}; func (E) NAME() {}`, `E{}.NAME()`),
    (`var e interface{ NAME() }`, `e.NAME()`),
    (`var NAME = os.Exit`, `NAME(1)`),
  )
  body = each(
    `CALL; if c != nil { slowWith(c) }; slow()`,
    `if c == nil { CALL }; slow()`,
    `CALL; d := context.TODO(); if c != nil { d = c }; slowWith(d)`,
    `{ c := context.WithoutCancel(c); CALL; slow(c) }; if yes { <-c.Done(); CALL }; slow()`,
  )
  named = call.replace("NAME", name)
  outcome = outcome_of(helper.replace("NAME", name), body.replace("CALL", named))
  expect outcome.replace(named, "_ = 0") == outcome_of("", body.replace("CALL", "_ = 0"))
}

test "a guard that really stops is as good as a return" {
  (helper, call) = each(
    ("", `panic(1)`),
    ("", `os.Exit(1)`),
    ("", `log.Fatal("none")`),
    ("", `log.Default().Panicf("none")`),
    ("", `runtime.Goexit()`),
    ("", `t.Fatalf("none")`),
    ("", `t.FailNow()`),
    ("", `new(testing.T).Skip()`),
    (`func die() { defer os.Stdout.Sync(); if yes { panic(1) }; os.Exit(1) }`, `die()`),
    (`func die[T any]() T { wait(); return *new(T) }; func wait() { for {} }`, `_ = die[int]()`),
    (`type E struct{}; func (E) Fatal() { log.Fatal() }`, `E{}.Fatal()`),
  )
  body = `if c == nil { CALL }; if yes { <-c.Done(); CALL }; slow()`
  expect outcome_of(helper, body.replace("CALL", call)).replace(call, "return")
    == outcome_of("", body.replace("CALL", "return"))
}
