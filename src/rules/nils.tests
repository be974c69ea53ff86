// A context that may be nil is never passed on. test/nils.py judges this on generated code.
import server/scenarios { CommandResult }
import ../golang { Kind }
import ../main { run_in, run_on }
import ../offers { offer_for }
import ../planner { NoPlan }
import ../requests { Request }
import ../rewrite { new_lines }

test "a plan that would pass on a nil context is refused" with scenarios {
  code = `
    package main

    import "net/http"

    func Query() {}

    func Fail(w http.ResponseWriter, r *http.Request) {
      if r != nil {
        println(r.URL)
      }
      Query()
    }

    func main() { Fail(nil, nil) }
    `
  stderr = `
    ctxplan: there's no plan, because:
      m.Fail (main.go:7) would pass on its context at main.go:11, where it may be nil
        The call at main.go:14 gives it nil
        Rule that out first, with a default or an early return

    `
  expect run_on(code) == CommandResult { exit_code: 1, stderr }
}

test "a plan that would pass on a caller's nil is refused" with scenarios {
  code = `
    package main

    import "net/http"

    func Query() {}

    func Handle(w http.ResponseWriter, r *http.Request) {
      Query()
    }

    func main() {
      Handle(nil, nil)
    }
    `
  stderr = `
    ctxplan: there's no plan, because:
      m.Handle (main.go:7) would pass on its context at main.go:8, where it may be nil
        The call at main.go:12 gives it nil
        Rule that out first, with a default or an early return

    `
  expect run_on(code, "--entry m.main") == CommandResult { exit_code: 1, stderr }
}

// The calls that a refusal blames for a nil.
fn nil_calls(sample: Str, kind: Kind = Kind {}) -> List<Text> {
  request = Request { targets: ["m.slow"] }
  _ = offer_for(sample, request, kind: kind) catch NoPlan(refusal) {
    return refusal.reasons.filter(line => line.ends_with("gives it nil"))
  }

  []
}

test "a refusal names the first call by name that writes nil for the context that's passed" {
  sample = `
    -- a.go
    package m
    import "context"
    type I interface{ Run(context.Context) }
    type T struct{}
    func slow() {}
    func (T) Run(c context.Context) { slow() }
    func Two(c, other context.Context) { slow() }
    func Asks(c context.Context) { slow(); if c.Err() != nil { c = context.TODO() } }
    func unseen(i I, c context.Context) { i.Run(nil); f := T{}.Run; f(nil); Two(c, nil) }
    -- a_test.go
    package m_test
    import "x.io/m"
    func first() { m.T{}.Run(nil) }
    func second() { m.T{}.Run(nil); m.Asks(nil) }
    `
  expect nil_calls(sample)
    == ["  The call at a_test.go:3 gives it nil", "  The call at a_test.go:4 gives it nil"]
}

test "a nil may be written for a receiver that's the context" {
  sample = `
    -- a.go
    package m
    type Scope struct{}
    func None() *Scope { return nil }
    func slow() {}
    func (s *Scope) run(other any) { slow() }
    func fine(s *Scope) { s.run(nil); (*Scope).run(s, nil) }
    func bad() { CALL }
    `.replace("CALL", each("(*Scope).run(nil, 1)", "(*Scope)(nil).run(1)"))
  expect nil_calls(sample, Kind { type_name: "*x.io/m.Scope", placeholder: "x.io/m.None" })
    == ["  The call at a.go:7 gives it nil"]
}

test "a plan that would pass on a failed context is refused" with scenarios {
  code = `
    package main

    import (
      "context"
      "errors"
      "io"
    )

    func Query() {}

    func Begin(ctx context.Context) (context.Context, error) { return nil, io.EOF }

    func Handle(ctx context.Context) {
      ctx, err := Begin(ctx)
      if errors.Is(err, io.EOF) {
        Query() // failed
        return
      }
      if err != nil {
        return
      }
      Query()
    }

    func main() { Handle(context.Background()) }
    `
  stderr = `
    ctxplan: there's no plan, because:
      m.Handle (main.go:13) would pass on its context at main.go:16, where it may be nil
        Rule that out first, with a default or an early return

    `
  expect run_on(code, "--entry m.main") == CommandResult { exit_code: 1, stderr }
}

test "any tested bool that comes with a context tells of failure when it's false" with scenarios {
  code = `
    package m

    import "context"

    func Query() {}

    func get(ctx context.Context) (context.Context, bool) { return ctx, false }

    func Handle(ctx context.Context) {
      ctx, isNew := get(ctx)
      if isNew {
        Query()
      } else {
        Query()
      }
    }
    `
  stderr = `
    ctxplan: there's no plan, because:
      m.Handle (lib.go:9) would pass on its context at lib.go:14, where it may be nil
        Rule that out first, with a default or an early return

    `
  expect run_in([("m/lib.go", code)], "--target m.Query") == CommandResult { exit_code: 1, stderr }
}

test "an inner context is only passed once it surely has a value" {
  code = `
    import "context"
    func slow() {}
    func first(c context.Context) { { var c context.Context; c = context.WithoutCancel(context.TODO()); slow(); _ = c } }
    func maybe(c context.Context, b bool) { { var c context.Context = nil; if b { c = context.Background(); slow() }; slow(); _ = c } }
    func clause(c context.Context) { d := context.Background(); switch { default: var c context.Context; slow(); c = d; slow(); _ = c } }
    func copied(c context.Context) { var d context.Context; switch { default: var c context.Context; slow(); c = d; slow(); _ = c } }
    func result(c context.Context) { _ = func() (c context.Context) { slow(); return } }
    `
  expect new_lines(code) == `
    func slow(ctx context.Context) {}
    func first(ctx context.Context) { { var c context.Context; c = context.WithoutCancel(ctx); slow(c); _ = c } }
    func maybe(ctx context.Context, b bool) { { var c context.Context = nil; if b { c = context.Background(); slow(c) }; slow(ctx); _ = c } }
    func clause(ctx context.Context) { d := context.Background(); switch { default: var c context.Context; slow(ctx); c = d; slow(c); _ = c } }
    func copied(ctx context.Context) { var d context.Context; switch { default: var c context.Context; slow(ctx); c = d; slow(ctx); _ = c } }
    func result(ctx context.Context) { _ = func() (c context.Context) { slow(ctx); return } }
    `
}

test "an inner context isn't passed where the code shows that it may be nil" {
  code = `
    import "context"
    var saved context.Context
    func open() (context.Context, error) { return nil, nil }
    func slow() {}
    func tested(c context.Context) { { c := saved; if c == nil { c = context.TODO() }; slow() } }
    func failed(c context.Context) { if c, err := open(); err != nil { slow() } else { slow(); _ = c } }
    `
  expect new_lines(code) == `
    func slow(ctx context.Context) {}
    func tested(ctx context.Context) { { c := saved; if c == nil { c = ctx }; slow(c) } }
    func failed(ctx context.Context) { if c, err := open(); err != nil { slow(ctx) } else { slow(c); _ = c } }
    `
}
