// A caller is on the way just if the context that it passes reaches a target.
import server/scenarios { CommandResult }
import ../journeys { Journey, Origin, Place, Program, Route, Way }
import ../main { run_on }
import ../offers { final_line, offer_for }
import ../planner { Offer }
import ../requests { Request }
import ../rewrite { new_lines }

test "nothing changes for a context that doesn't reach the target" with scenarios {
  code = `
    package main

    import "context"

    func Query(ctx context.Context) {}

    func Log(ctx context.Context) {}

    func Flush() {
      Query(context.Background())
      Log(context.TODO())
    }

    func Audit(ctx context.Context) { Query(context.Background()) }

    func Save() { Audit(context.TODO()) }

    func main() {
      Flush()
      Save()
    }
    `
  stdout = `
    Nothing has to change, so there are no patches.

    `
  expect run_on(code) == CommandResult { stdout }
}

test "a derived context is judged by what it's derived from" with scenarios {
  code = `
    package main

    import (
      "context"
      "time"
    )

    func Query(ctx context.Context) {}

    func Log(ctx context.Context) {}

    func Load() {
      base := context.TODO()
      ctx, cancel := context.WithTimeout(base, time.Second)
      defer cancel()
      Query(ctx)
    }

    func Flush() {
      ctx, cancel := context.WithTimeout(context.Background(), time.Second)
      defer cancel()
      Query(ctx)
      Log(context.TODO())
    }

    func main() {
      Load()
      Flush()
    }
    `
  stdout = `
    Stage 1 of 1
      adds a context to m.Load (main.go:12)

    The plan changes 1 signature in 1 stage. Each stage type-checks.
    A placeholder remains at the entry point m.main (main.go:26).

    `
  expect run_on(code, "--entry m.main") == CommandResult { stdout }
}

test "a context that the plan itself passes is followed back to its placeholder" {
  call = each("slow()", "pass(context.TODO())")
  code = `
    import "context"
    func slow() {}
    func pass(c context.Context) { slow() }
    func top() { old := context.TODO()
      _ = func(c context.Context) { { c := old; CALL; _ = c } } }
    `
  expect new_lines(code.replace("CALL", call))
    .contains("func top(ctx context.Context) \{ old := ctx")
}

test "a placeholder is followed through an outside interface, to just the method that it's given to" {
  sample = `
    -- a.go
    package m
    import ("context"; "database/sql/driver")
    type Slow struct{}
    type Quick struct{}
    func slow() {}
    func (Slow) Ping(c context.Context) error { slow(); return nil }
    func (Quick) Ping(c context.Context) error { return context.TODO().Err() }
    func call(p driver.Pinger) { p.Ping(context.TODO()) }
    func value(p driver.Pinger) { ping := p.Ping; ping(context.TODO()) }
    func detached(p driver.Pinger) { p.Ping(context.Background()) }
    func quick() { Quick{}.Ping(context.TODO()) }
    func other(r driver.SessionResetter) { r.ResetSession(context.TODO()) }
    `
  patches = offer_for(sample, Request { targets: ["m.slow"] }).patches
  expect patches.size == 1
  expect patches[0].bytes.utf8_lossy().lines().filter(line => line.starts_with("+func")) == [
    `+func slow(ctx context.Context) {}`,
    `+func (Slow) Ping(c context.Context) error { slow(c); return nil }`,
    `+func call(ctx context.Context, p driver.Pinger) { p.Ping(ctx) }`,
    `+func value(ctx context.Context, p driver.Pinger) { ping := p.Ping; ping(ctx) }`,
  ]
}

test "there's a warning for a context that isn't followed, even with no patches" with scenarios {
  code = `
    package main

    import "context"

    var ctx = context.TODO()

    func Query(ctx context.Context) {}

    func Load() { Query(ctx) }

    func Flush() { Query(context.Background()) }

    func main() {
      Load()
      Flush()
    }
    `
  stdout = `
    Nothing has to change, so there are no patches.

    `
  stderr = `
    ctxplan: warning: m.Load passes a context at main.go:9 that isn't followed, so a placeholder may remain

    `
  expect run_on(code, "--entry m.main") == CommandResult { stdout, stderr }
}

test "a function is warned of once, at its first call whose context isn't followed" {
  sample = `
    -- a.go
    package m
    import ("context"; "database/sql/driver")
    type S struct{ ctx context.Context }
    func (s S) slow(context.Context) S { return s }
    func (s S) Ping(c context.Context) error { s.slow(c); return nil }
    func quick(context.Context) {}
    func chained(s S) {
      quick(s.ctx)
      s.slow(context.Background()).
        slow(s.ctx).
        slow(s.ctx)
    }
    func outside(s S, p driver.Pinger) { p.Ping(s.ctx) }
    func empty(s S) { s.slow(nil) }
    func mixed(s S) { c := s.ctx; if c == nil { c = context.Background() }; s.slow(c) }
    func allowed(s S) { s.slow(s.ctx) }
    `
  request = Request { targets: ["m.S.slow"], entries: ["m.allowed"] }
  expect offer_for(sample, request).warnings == [
    "x.io/m.chained passes a context at a.go:10 that isn't followed, so a placeholder may remain",
    "x.io/m.outside passes a context at a.go:13 that isn't followed, so a placeholder may remain",
    "x.io/m.empty passes a context at a.go:14 that isn't followed, so a placeholder may remain",
  ]
}

// The patches have to give exactly the text that the model does, and the warnings its functions.
fn expect_threaded(program: Program) {
  places: List<Place> = [0, 1, 2, 3]
  lines = places.map(id => program.line(id))
  sample = "-- a.go\n{journeys.preamble}\n{lines.join("\n")}"
  entries: List<Text> = if program.entry is some(id) { ["m.F{id}"] } else { [] }
  Offer { patches, warnings, .. } = offer_for(sample, Request { targets: ["m.F0"], entries }, 1)
  for id in places {
    after = final_line(patches, "func F{id}") else lines[id]
    expect after == program.line(id, program.on_the_way())
    expect warnings.any(warning => warning.starts_with("x.io/m.F{id}"))
      == program.journeys.any(journey => journey.caller == id and program.needs_warning(journey))
  }

  expect final_line(patches, "func retry") is none
}

// F2's placeholder is replaced just if F1 turns out to be on the way.
fn expect_judged(journey: Journey, has_context: [Bool; 4]) {
  above = Journey { caller: 2, callee: 1, origin: :placeholder }
  has_stray_placeholder = [false, true, false, false]
  expect_threaded(Program { has_context, journeys: [journey, above], has_stray_placeholder })
}

test "by each route, a call is judged by the context that it passes" {
  set_time_limit(120s)
  journey = Journey { caller: 1, callee: 0, origin: each(Origin.all), route: each(Route.all) }
  expect_judged(journey, [true, each(false, true), false, false])
}

test "by each way, a callback is judged by the context that it's passed" {
  set_time_limit(120s)
  (has_literal, target_has_context) = each((false, true), (true, true), (true, false))
  journey = Journey {
    caller: 1,
    callee: 0,
    origin: each(Origin.all),
    way: each(Way.all),
    has_literal,
  }

  expect_judged(journey, [target_has_context, each(false, true), false, false])
}

test "just the functions whose context reaches the target are threaded" (program: Program) {
  set_time_limit(120s)
  expect_threaded(program)
}
