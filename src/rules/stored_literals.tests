// A warning says where a literal keeps the context around it in a field or a package's variable.
import server/scenarios { CommandResult }
import ../main { run_on }
import ../offers { hook_offer, offer_for }
import ../requests { Request }

test "there's a warning for a literal that keeps the context around it in a field" with scenarios {
  code = `
    package main

    import "context"

    func Query() {}

    type Server struct{ load func() }

    func New() *Server { return &Server{load: func() { Query() }} }

    func (s *Server) Handle(ctx context.Context) { s.load() }

    func main() { New().Handle(context.Background()) }
    `
  stdout = `
    Stage 1 of 1
      adds a context to m.Query (main.go:5)
      adds a context to m.New (main.go:9)

    The plan changes 2 signatures in 1 stage. Each stage type-checks.
    A placeholder remains at the entry point m.main (main.go:13).

    `
  stderr = `
    ctxplan: warning: m.New gives its context to a literal at main.go:9 that's stored in m.Server.load

    `
  expect run_on(code, "--entry m.main") == CommandResult { stdout, stderr }
}

test "there's a warning for a literal that reaches a field as an adapter" with scenarios {
  code = `
    package main

    func Query() {}

    type Job interface{ Run() }

    type JobFunc func()

    func (f JobFunc) Run() { f() }

    type Server struct{ job Job }

    func New() *Server {
      return &Server{job: JobFunc(func() { Query() })}
    }

    func main() { New().job.Run() }
    `
  stdout = `
    Stage 1 of 1
      adds a context to m.Query (main.go:3)
      adds a context to m.New (main.go:13)

    The plan changes 2 signatures in 1 stage. Each stage type-checks.
    A placeholder remains at the entry point m.main (main.go:17).

    `
  stderr = `
    ctxplan: warning: m.New gives its context to a literal at main.go:14 that's stored in m.Server.job

    `
  expect run_on(code, "--entry m.main") == CommandResult { stdout, stderr }
}

test "there's a warning for a literal that reaches a field through a wrapper" with scenarios {
  code = `
    package main

    func Query() {}

    type Server struct {
      load func()
      err  error
    }

    func logged(f func()) func() {
      return func() { f() }
    }

    func retry(f func() error) error { return f() }

    func New() *Server {
      s := &Server{load: logged(func() { Query() })}
      s.err = retry(func() error { Query(); return nil })
      return s
    }

    func main() { New().load() }
    `
  stdout = `
    Stage 1 of 1
      adds a context to m.Query (main.go:3)
      adds a context to m.New (main.go:16)

    The plan changes 2 signatures in 1 stage. Each stage type-checks.
    A placeholder remains at the entry point m.main (main.go:22).

    `
  stderr = `
    ctxplan: warning: m.New gives its context to a literal at main.go:17 that's stored in m.Server.load

    `
  expect run_on(code, "--entry m.main") == CommandResult { stdout, stderr }
}

test "a literal that keeps the context around it is warned of once, with its first field or variable" {
  code = `
    var _ = first; func twice() { second = func() { slow(); go func() { slow() }() }; first = second }
    type T struct{ task Task }
    var first func()
    var second func()
    type Task func(int)
    func typed(ctx C) { var _ Task = func(int) { ctx := context.WithoutCancel(ctx); _ = ctx; slow() } }
    func own(ctx C) { first = func() { ctx := context.Background(); _ = ctx; slow() } }
    func local() { f := func() { slow() }; f() }
    func named(ctx C) { first = func() { _ = ctx } }
    func entry() { first = func() { slow() } }
    func replaced(ctx C) { first = func() { typed(context.TODO()) } }
    `
  expect hook_offer(code, ["m.entry"]).warnings.map(line => line.replace("x.io/m.", "")) == [
    "twice gives its context to a literal at a.go:3 that's stored in first",
    "typed gives its context to a literal at a.go:8 that's stored in T.task",
    "replaced gives its context to a literal at a.go:13 that's stored in first",
  ]
}

// Ways to make a function that runs the function @.
const wrappings: List<Text> = [
  `(@)`,
  `Job(JobFunc(@)).Run`,
  `any(@).(func())`,
  `[]func(){@}[0]`,
  `append([]func(){}, @)[:][0]`,
  `logged(@)`,
  `repeated(2, @)`,
  `all(nil, @)`,
  `same(@)`,
  `second(pair(@))`,
  `Wrapper(W{}).Wrap(@)`,
  `W.Wrap(W{}, @)`,
  `JobFunc(@).Twice()`,
  `middleware(@)`,
  `sync.OnceFunc(@)`,
  `func() func() { q := @; return func() { q() } }()`,
]

// The warnings for a constructor on line 3.
fn stored_warnings(body: Str, targets: List<Text> = ["m.slow"]) -> List<Text> {
  sample = `
    -- a.go
    package m
    import ("flag"; "sync")
    func New(s *S) { BODY }
    func slow() {}
    type S struct { get func(); job Job; err error; byName map[string]any; other any; pool sync.Pool }
    func (s *S) Set(j Job) { s.job = j }
    type Job interface{ Run() }
    type JobFunc func()
    func (f JobFunc) Run() { f() }
    func (f JobFunc) Twice() func() { return all(f, f) }
    type Wrapper interface{ Wrap(func()) func() }
    type W struct{}
    func (W) Wrap(f func()) func() { return logged(f) }
    func logged(f func()) func() { return func() { f() } }
    func repeated(n int, f func()) (g func()) { if g = f; n > 0 { g = repeated(n-1, logged(f)) }; return }
    func all(fs ...func()) func() { return func() { for _, f := range fs { f() } } }
    func same[T any](v T) T { return v }
    func pair(f func()) (func(), func()) { return nil, logged(f) }
    func second(_, f func()) func() { return f }
    func retry(f func()) error { f(); return nil }
    func spent(f func()) func() { f(); return func() {} }
    var middleware = func(f func()) func() { return func() { go f() } }
    var jobs, _ = []Job{}, flag.Args
    `.replace("BODY", body)
  offer = offer_for(sample, Request { targets }, 100)
  offer.warnings.map(line => line.replace("x.io/m.", ""))
}

fn kept_in(place: Str) -> List<Text> {
  ["New gives its context to a literal at a.go:3 that's stored in {place}"]
}

const literal: Str = `func() { slow() }`

test "a literal is warned of however it's wrapped and wherever it's stored" {
  set_time_limit(120s)
  (store, place) = each(
    (`s.get = @`, "S.get"),
    (`*s = S{job: JobFunc(@)}`, "S.job"),
    (`s.Set(JobFunc(@))`, "S.job"),
    (`var f any = @; s.byName[""] = f`, "S.byName"),
    (`jobs = append(jobs, JobFunc(@))`, "jobs"),
    (`q := @; s.pool.New = func() any { q(); return nil }`, "sync.Pool.New"),
    (`flag.Usage = @`, "flag.Usage"),
  )
  expect stored_warnings(store.replace("@", each(wrappings)).replace("@", literal))
    == kept_in(place)
}

// None of these fields is a hook, since all that's joined to one counts as stored in it.
test "only the literal that's stored is warned of, though others share its wrappers" {
  set_time_limit(120s)
  wrapped = each(wrappings).replace("@", "logged({each(wrappings).replace("@", "logged(@)")})")
  body = `s.other = SLOW; s.job = JobFunc(QUICK); s.err = retry(SLOW); s.byName[""] = spent(SLOW); SLOW()`
    .replace("SLOW", wrapped.replace("@", literal))
    .replace("QUICK", wrapped.replace("@", `func() {}`))
  expect stored_warnings(body) == kept_in("S.other")
}

test "the warning stays while the literal keeps that context, even if the field is a target" {
  targets: List<Text> = ["m.slow", "m.S.get"]
  body = each(`s.get = middleware(@)`, `q := @; s.get = func() { q() }`)
  expect stored_warnings(body.replace("@", literal), targets) == kept_in("S.get")
  expect stored_warnings("s.get = {literal}", targets) == []
}
