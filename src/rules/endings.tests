// A warning says where a context is passed on after it has ended. test/endings.py judges this on
// generated code.
import server/scenarios { CommandResult }
import ../main { run_on }
import ../offers { offer_for }
import ../requests { Request }

test "there's a warning for a context that's passed on after its cancel" with scenarios {
  code = `
    package main

    import (
      "context"
      "time"
    )

    func Query() {}

    func Ping(ctx context.Context) {}

    func Save(ctx context.Context) {
      ctx, cancel := context.WithTimeout(ctx, time.Second)
      Ping(ctx)
      cancel()
      Query() // late
    }

    func main() { Save(context.Background()) }
    `
  stdout = `
    Stage 1 of 1
      adds a context to m.Query (main.go:8)

    The plan changes 1 signature in 1 stage. Each stage type-checks.

    `
  stderr = `
    ctxplan: warning: m.Save passes on its context at main.go:16, after it has ended

    `
  expect run_on(code, "--entry m.main") == CommandResult { stdout, stderr }
}

test "there's a warning for a context that's passed on after its group's Wait" with scenarios {
  code = `
    package main

    import (
      "context"

      "m/group"
    )

    func Query() error { return nil }

    func Gather(ctx context.Context) error {
      g, ctx := group.WithContext(ctx)
      g.Go(func() error { return Query() })
      if err := g.Wait(); err != nil {
        return err
      }
      return Query() // late
    }

    func main() { Gather(context.Background()) }
    `
  group = `
    package group

    import "context"

    type Group struct {
      cancel func()
      err    error
    }

    func WithContext(ctx context.Context) (*Group, context.Context) {
      ctx, cancel := context.WithCancel(ctx)
      return &Group{cancel: cancel}, ctx
    }

    func (g *Group) Go(work func() error) { g.err = work() }

    func (g *Group) Wait() error {
      g.cancel()
      return g.err
    }
    `
  stdout = `
    Stage 1 of 1
      adds a context to m.Query (main.go:9)

    The plan changes 1 signature in 1 stage. Each stage type-checks.

    `
  stderr = `
    ctxplan: warning: m.Gather passes on its context at main.go:17, after it has ended

    `
  expect run_on(code, "--entry m.main", [("m/group/group.go", group)])
    == CommandResult { stdout, stderr }
}

test "there's a warning for a context that's passed on after its Done" with scenarios {
  code = `
    package main

    import "context"

    func Query() {}

    func Work(ctx context.Context, jobs chan int) {
      for {
        select {
        case <-ctx.Done():
          Query() // late
          return
        case _, open := <-jobs:
          if !open {
            return
          }
          Query()
        }
      }
    }

    func main() {
      jobs := make(chan int)
      close(jobs)
      Work(context.Background(), jobs)
    }
    `
  stdout = `
    Stage 1 of 1
      adds a context to m.Query (main.go:5)

    The plan changes 1 signature in 1 stage. Each stage type-checks.

    `
  stderr = `
    ctxplan: warning: m.Work passes on its context at main.go:11, after it has ended

    `
  expect run_on(code, "--entry m.main") == CommandResult { stdout, stderr }
}

test "there's a warning for a context that's made from one that has ended" with scenarios {
  code = `
    package main

    import (
      "context"
      "time"
    )

    func Query() {}

    func Ping(ctx context.Context) {}

    func main() {
      root, stop := context.WithCancel(context.Background())
      ctx, cancel := context.WithTimeout(root, time.Hour)
      defer cancel()
      Query() // live
      stop()
      Query() // late
      grace, done := context.WithTimeout(context.WithoutCancel(ctx), time.Second)
      defer done()
      Ping(grace)
      Query() // detached
    }
    `
  stdout = `
    Stage 1 of 1
      adds a context to m.Query (main.go:8)

    The plan changes 1 signature in 1 stage. Each stage type-checks.
    m.main passes its variable ctx at main.go:16.
    m.main passes its variable grace at main.go:22.

    `
  stderr = `
    ctxplan: warning: m.main passes on its context at main.go:18, after it has ended

    `
  expect run_on(code, "--entry m.main --entry-context") == CommandResult { stdout, stderr }
}

test "there's a warning for a cleanup that runs after a deferred cancel" with scenarios {
  code = `
    package main

    import "context"

    func Query() {}

    func Ping(ctx context.Context) {}

    func main() {}
    `
  tests = `
    package main

    import (
      "context"
      "testing"
    )

    func TestSave(t *testing.T) {
      ctx, cancel := context.WithCancel(context.Background())
      defer cancel()
      Ping(ctx)
      Query() // live
      t.Run("now", func(t *testing.T) { Query() })
      t.Cleanup(func() { Query() }) // late
    }
    `
  stdout = `
    Stage 1 of 1
      adds a context to m.Query (main.go:5)

    The plan changes 1 signature in 1 stage. Each stage type-checks.
    m.TestSave passes its variable ctx at main_test.go:12.

    `
  stderr = `
    ctxplan: warning: m.TestSave passes on its context at main_test.go:14, after it has ended

    `
  expect run_on(code, "--entry m.main --entry-tests --entry-context", [("m/main_test.go", tests)])
    == CommandResult { stdout, stderr }
}

test "there's no warning for careful code" with scenarios {
  code = `
    package main

    import (
      "context"
      "time"
    )

    func Query() {}

    func Ping(ctx context.Context) bool { return true }

    func Careful(ctx context.Context) {
      if ctx == nil {
        ctx = context.Background()
      }
      ctx, cancel := context.WithTimeout(ctx, time.Second)
      defer cancel()
      if !Ping(ctx) {
        cancel()
        return
      }
      Query()
    }

    func Detached() { Careful(context.Background()) }

    func main() {
      Careful(nil)
      Ping(nil)
    }
    `
  stdout = `
    Stage 1 of 1
      adds a context to m.Query (main.go:8)

    The plan changes 1 signature in 1 stage. Each stage type-checks.

    `
  expect run_on(code, "--entry m.main") == CommandResult { stdout }
}

// Each line of `code` is a function, and has to get one warning just if its name begins with Late.
fn expect_ended(code: Str) {
  sample = `
    -- a.go
    package m
    import ("context"; "net/http"; "testing"; "time")
    type C = context.Context
    type T = *testing.T
    type Group struct{ cancel func() }
    func (*Group) Wait() error { return nil }
    func gather(c C) (*Group, C) { return nil, c }
    func start(c C) (C, func()) { return context.WithTimeout(c, time.Hour) }
    func with[F any](c C) (d C, f F) { return c, f }
    func slow(...any) {}
    func slowWith(C, ...any) {}
    func quick(*http.Request) {}

    `
    + code
  var expected = List<Text>()
  for at, line in sample.lines() {
    if line.starts_with("func Late") {
      name = line.trim_prefix("func ").cut('(').0
      expected.push("x.io/m.{name} passes on its context at a.go:{at}, after it has ended")
    }
  }

  expect offer_for(sample, Request { targets: ["m.slow*"] }).warnings == expected
}

test "a context ends by what was returned with it, however that's held" {
  expect_ended(`
    func LateCause(c C) { c, stop := context.WithCancelCause(c); stop(nil); slow() }
    func LateReason(c C) { c, cancel := with[func(string)](c); cancel("done"); slow() }
    func LateField(c C, g *Group) { c, g.cancel = start(c); (g.cancel)(); slow() }
    func LateDeclared(c C) { { var g, c = gather(c); _, _ = g.Wait(), c; slow() } }
    func LateStarted(c C) { c, stop := start(c); go stop(); slow() }
    func LateSet(c C) { var stop func(); func() { c, stop = start(c) }(); stop(); slow() }
    func Logger(c C) { c, log := with[func(string)](c); log("done"); slow() }
    func Getter(c C) { c, get := with[func() int](c); get(); slow() }
    func OtherField(c C, g, h *Group) { c, g.cancel = start(c); h.cancel(); slow() }
    func OtherOwner(c C, g, h *Group) { c, g.cancel = start(c); g = h; g.cancel(); slow() }
    func OtherGroup(c C, h *Group) { g, c := gather(c); h.Wait(); slow(g) }
    func Pair(c C) { c, stop := context.WithValue(c, 1, 1), func() {}; stop(); slow() }
    func Detached(c C) { c, stop := start(c); c = context.WithoutCancel(c); stop(); slow() }
    `)
}

test "only the context that the plan passes is looked at, and once for each line" {
  expect_ended(`
    func LateTwice(c C) { <-c.Done(); slow(); slowWith(context.TODO()) }
    func LateHidden(c C) { for range c.Done() {}; for c := range 2 { slow(c) } }
    func LateSwitched(c C, x any) { switch c := x.(type) { case C: <-c.Done(); slow() } }
    func LateRequest(w http.ResponseWriter, r *http.Request) { <-r.Context().Done(); slow() }
    func LateNamed(w http.ResponseWriter, r *http.Request) { c := r.Context(); <-c.Done(); slow() }
    func Renamed(w http.ResponseWriter, r *http.Request) { c := r.Context(); c, _ = start(c); <-c.Done(); slow() }
    func Child(c C) { d, stop := start(c); stop(); <-d.Done(); slow() }
    func Gains() { ctx, stop := start(context.TODO()); stop(); slow(ctx) }
    func Written(c C) { <-c.Done(); slowWith(c); quick(nil) }
    func Untouched(c C) { <-c.Done(); _ = context.TODO() }
    `)
}

test "a call counts when it's made, and not where it's written" {
  expect_ended(`
    func LateArgument(c C) { g, c := gather(c); slow(g.Wait()) }
    func LatePlaceholder(c C) { g, c := gather(c); slowWith(context.TODO(), g.Wait()) }
    func LateOperand(c C, e chan error) { g, c := gather(c); select { case e <- g.Wait(): default: slow() } }
    func LateDeferred(c C) { defer slow(); <-c.Done() }
    func LateDeferredAfter(c C) { <-c.Done(); defer slow() }
    func LateDeferredPlaceholder(c C) { defer slowWith(context.TODO()); <-c.Done() }
    func LateDeferredLiteral(c C) { defer func() { slow() }(); c, stop := start(c); stop() }
    func LateDeferredStop(c C) { var stop func(); defer func() { stop(); slow() }(); c, stop = start(c) }
    func LateStored(c C) { tidy := func() { slow() }; <-c.Done(); tidy() }
    func LateDeferredPanic(c C) { defer panic(1); <-c.Done(); slow() }
    func Stored(c C) { tidy := func() { slow() }; tidy(); <-c.Done() }
    func Started(c C) { go slow(); go func() { slow() }(); <-c.Done() }
    func DeferredFirst(c C) { defer slow(); c, stop := start(c); stop() }
    func LateDeferredBoth(c C) { c, stop := start(c); defer slow(); defer stop() }
    func DeferredElsewhere(c C, b bool) { if b { <-c.Done(); return }; defer func() { slow() }() }
    func DeferredWithin(c C) { func() { defer slow() }(); <-c.Done() }
    func DeferredAround(c C) { defer slow(); go func() { <-c.Done() }() }
    func DeferredRenewed(c, d C) { defer func() { slow() }(); <-c.Done(); c = d }
    `)
}

test "a deferred cancel has run by the time of an earlier defer, a parallel subtest or a cleanup" {
  expect_ended(`
    func LateWrapped(c C) { c, stop := start(c); defer slow(); defer func() { stop() }() }
    func LateWaited(c C) { g, c := gather(c); defer func() { slow() }(); defer g.Wait() }
    func LateNamed(c C, b *testing.B) { c, stop := start(c); f := func() { slow() }; defer stop(); b.Cleanup(f) }
    func LateHelper(c C, t T) { c, stop := start(c); defer stop(); func() { t.Cleanup(func() { slow() }) }() }
    func LateParallel(c C, t T) { c, stop := start(c); defer stop(); t.Run("", func(t T) { t.Parallel(); slow() }) }
    func LateParallelDefer(c C, t T) { c, stop := start(c); t.Run("", func(t T) { defer slow(); t.Parallel() }); stop() }
    func LateOwn(c C, t T) { t.Cleanup(func() { c := t.Context(); slow(c) }) }
    func LatePanic(c C) { c, stop := start(c); defer slow(); defer stop(); for { func() { panic(1) }() } }
    func LateEarlier(c C, b func() bool) { d, stop := start(c); for b() { c := context.WithValue(d, 1, 1); if b() { stop(); return }; defer func() { slow(c) }() } }
    func Endless(c C) { for { c, stop := start(c); defer func() { slow(c) }(); stop() } }
    func InTime(c C) { c, stop := start(c); defer stop(); defer slow(); defer func() { slow() }() }
    func Serial(c C, t T) { c, stop := start(c); defer stop(); t.Run("", func(t T) { slow(); t.Parallel() }) }
    func Inner(c C, t T) { c, stop := start(t.Context()); defer stop(); t.Run("", func(t T) { t.Cleanup(func() { slow() }) }) }
    func Cleaned(c C, t T) { c, stop := start(t.Context()); t.Cleanup(stop); t.Run("", func(t T) { t.Parallel(); slow() }) }
    func Grouped(c C, t T) { c, stop := start(c); defer stop(); t.Run("", func(t T) { t.Run("", func(t T) { t.Parallel(); slow() }) }) }
    `)
}

test "a context has ended where its error, its channel or AfterFunc says so" {
  expect_ended(`
    func LateEqual(c C) { if context.Canceled == c.Err() { slow() } }
    func LateCause(c C) { switch context.Cause(c) { case nil: default: slow() } }
    func LateLoop(c C) { for c.Err() == nil {}; slow() }
    func LateHandler(w http.ResponseWriter, r *http.Request) { if r.Context().Err() != nil { slow() } }
    func LateSelected(c C) { done := c.Done(); go func() { select { case <-done: slow(); default: } }() }
    func LateAfter(c C) { context.AfterFunc(c, func() { slow() }) }
    func LateAfterNamed(c, d C) { c, _ = start(d); f := func() { slow() }; defer context.AfterFunc(d, f)() }
    func Unequal(c C) { if c.Err() != context.Canceled { slow() } }
    func Skipped(c, d C) { c, _ = start(d); for { if d.Err() != nil { continue }; slow() } }
    func OtherError(c C) { err := c.Err(); _, err = with[error](c); if err != nil { slow() } }
    func OtherChannel(c, d C) { done := c.Done(); done = d.Done(); <-done; slow() }
    func Registered(c C) { context.AfterFunc(c, func() {}); slow() }
    func AfterChild(c C) { d, _ := start(c); context.AfterFunc(d, func() { slow() }) }
    `)
}

test "a context ends with any that was given to the call that made it" {
  expect_ended(`
    func LateSecond(c, d C) { <-d.Done(); c = context.WithValue(c, 1, d); slow() }
    func LateReplaced(c C) { <-c.Done(); { c, _ := start(context.WithValue(context.TODO(), 1, 1)); slow(c) } }
    func LateEmbedded(c, d C) { c = &struct{ C }{d}; <-d.Done(); slow() }
    func LateField(c C, s struct{ base C }) { c, _ = start(s.base); <-s.base.Done(); slow() }
    func LateRequest(w http.ResponseWriter, r *http.Request) { c, stop := start(r.Context()); r = r.WithContext(c); stop(); slow() }
    func Request(w http.ResponseWriter, r *http.Request) { <-r.Context().Done(); r = r.WithContext(context.WithoutCancel(r.Context())); slow() }
    func Value(c, d C) { <-d.Done(); c = context.WithValue(c, 1, d.Value(1)); slow() }
    func Renewed(c, d C) { c, _ = start(d); d, stop := start(d); stop(); slow() }
    `)
}
