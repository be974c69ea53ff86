// A hook changes along with all that's stored in it, or else refuses the plan. src/hooks.tests
// checks the choice of hooks against a model.
import server/scenarios { CommandResult }
import ../main { run_on }
import ../offers { hook_offer, offer_for }
import ../planner { NoPlan }
import ../requests { Request }

// The lines that the plan writes, apart from the target's.
fn patched(code: Str, entries: List<Text> = [], targets: List<Text> = ["m.slow"]) -> Text {
  text = hook_offer(code, entries, targets).patches[0].bytes.utf8_lossy()
  added = text.lines().filter(line => line.starts_with("+") and not line.starts_with("+++"))
  added
    .map(line => "{line[1..].replace("context.Context", "C")}")
    .filter(line => not line.starts_with("func slow("))
    .join("\n")
}

fn refusal(code: Str, entries: List<Text> = [], targets: List<Text> = ["m.slow"]) -> Text {
  _ = hook_offer(code, entries, targets) catch NoPlan(refused) {
    return refused.reasons.join("\n").replace("x.io/m.", "")
  }

  ""
}

// What changes together.
test "a test seam changes with its function, and with a test's literal" with scenarios {
  code = `
    package main

    func Query() {}

    func doFetch() { Query() }

    var fetch = doFetch

    func Load() { fetch() }

    func main() { Load() }
    `
  tests = `
    package main

    import "testing"

    func TestLoad(t *testing.T) {
      saved := fetch
      fetch = func() {}
      Load()
      fetch = saved
    }
    `
  stdout = `
    Stage 1 of 3
      adds a context to m.Query (main.go:3)
      leaves a placeholder in m.doFetch until stage 2

    Stage 2 of 3
      together, since they share a function type:
        adds a context to m.doFetch (main.go:5)
        adds a context to m.fetch (main.go:7)
        adds a context to m.TestLoad.func1 (main_test.go:7)
      leaves a placeholder in m.Load until stage 3

    Stage 3 of 3
      adds a context to m.Load (main.go:9)

    The plan changes 5 signatures in 3 stages. Each stage type-checks.
    A placeholder remains at the entry point m.main (main.go:11).
    A placeholder remains at the entry point m.TestLoad (main_test.go:5).

    `
  expect run_on(code, "--entry m.main --entry-tests --stage-size 1", [("m/main_test.go", tests)])
    == CommandResult { stdout }
}

test "a method value changes with the parameter and the field that it's stored in" with scenarios {
  code = `
    package main

    import "context"

    type DB struct{}

    func (DB) Query() {}

    type Server struct{ load func() }

    func New(load func()) *Server { return &Server{load: load} }

    func (s *Server) Handle(ctx context.Context) {
      if s.load != nil {
        s.load()
      }
    }

    func main() { New(DB{}.Query).Handle(context.Background()) }
    `
  stdout = `
    Stage 1 of 1
      together, since they share a function type:
        adds a context to m.DB.Query (main.go:7)
        adds a context to m.Server.load (main.go:9)
        adds a context to m.New.load (main.go:11)

    The plan changes 3 signatures in 1 stage. Each stage type-checks.

    `
  expect run_on(code, target: "m.DB.Query") == CommandResult { stdout }
}

test "a result changes with the parameter that it's passed to" with scenarios {
  code = `
    package main

    import "context"

    func Query() {}

    func Pick() func() { return Query }

    func Retry(f func()) { f() }

    func Load() { Retry(Pick()) }

    func Tidy(ctx context.Context) { Retry(func() {}) }

    func main() {
      Load()
      Tidy(context.Background())
    }
    `
  stdout = `
    Stage 1 of 2
      together, since they share a function type:
        adds a context to m.Query (main.go:5)
        adds a context to m.Pick.result (main.go:7)
        adds a context to m.Retry.f (main.go:9)
        adds a context to m.Tidy.func1 (main.go:13)
      leaves a placeholder in m.Retry until stage 2

    Stage 2 of 2
      adds a context to m.Retry (main.go:9)
      adds a context to m.Load (main.go:11)

    The plan changes 6 signatures in 2 stages. Each stage type-checks.
    A placeholder remains at the entry point m.main (main.go:15).

    `
  expect run_on(code, "--entry m.main --stage-size 2") == CommandResult { stdout }
}

test "a named function type changes with all that's stored in a command table" with scenarios {
  code = `
    package main

    func Query() error { return nil }

    type Command func(args []string) error

    func list(args []string) error { return nil }

    func twice(c Command) Command {
      return func(args []string) error {
        c(args)
        return c(args)
      }
    }

    var commands = map[string]Command{
      "list": list,
      "find": func(args []string) error { return Query() },
    }

    func Run(name string) error { return twice(commands[name])(nil) }

    func main() { Run("find") }
    `
  stdout = `
    Stage 1 of 1
      adds a context to m.Query (main.go:3)
      together, since they share a function type:
        adds a context to m.Command (main.go:5)
        adds a context to m.list (main.go:7)
        adds a context to m.twice.func1 (main.go:10)
        adds a context to m.commands.func1 (main.go:18)
      adds a context to m.Run (main.go:21)

    The plan changes 6 signatures in 1 stage. Each stage type-checks.
    A placeholder remains at the entry point m.main (main.go:23).

    `
  expect run_on(code, "--entry m.main") == CommandResult { stdout }
}

test "an adapter changes with its function type and its interface" with scenarios {
  code = `
    package main

    func Query() {}

    type Job interface{ Run() }

    type JobFunc func()

    func (f JobFunc) Run() { f() }

    func main() {
      var j Job = JobFunc(Query)
      j.Run()
    }
    `
  stdout = `
    Stage 1 of 1
      together, since they share a function type:
        adds a context to m.Query (main.go:3)
        adds a context to m.JobFunc (main.go:7)
      together, since they share an interface or a recursion:
        adds a context to m.Job.Run (main.go:5)
        adds a context to m.JobFunc.Run (main.go:9)

    The plan changes 4 signatures in 1 stage. Each stage type-checks.
    A placeholder remains at the entry point m.main (main.go:11).

    `
  expect run_on(code, "--entry m.main") == CommandResult { stdout }
}

const adapter: Str = `
  type Job interface{ Run() }
  type JobFunc func()
  func (f JobFunc) Run() { f() }
  func (JobFunc) Error() string { return "" }

  `

test "a named function type can be put in one of the module's interfaces that has methods" {
  code = each(
    `var _ Job = JobFunc(slow)`,
    `var _ = Job(JobFunc(slow))`,
    `var f JobFunc = slow; var _ = []Job{f}`,
    `func add(all []Job, more ...Job) Job { add(append(all, JobFunc(slow)), JobFunc(nil)); return JobFunc(slow) }`,
    `func send(c chan Job) { c <- JobFunc(slow) }`,
    `func last(all []JobFunc) (j Job) { for _, j = range append(all, slow) {}; return }`,
    `var _ interface{ Run() } = JobFunc(slow)`,
    `type A = Job; type B = JobFunc; var _ A = B(slow)`,
    `type E interface{ error }; var _ E = JobFunc(slow)`,
    `type I[A any] interface{ Do(A) }; type F[A any] func(); func (F[A]) Do(A) {}; var _ I[int] = F[int](slow)`,
    `type Jobs []JobFunc; func (all Jobs) Run() { all[0]() }; var _ Job = Jobs{slow}`,
  )
  expect refusal(adapter + code) == ""
}

test "but it leaves its hook by any other interface, or by a pointer or an assertion" {
  code = each(
    `var _ any = JobFunc(slow)`,
    `type Any interface{}; var _ Any = JobFunc(slow)`,
    `var _ error = JobFunc(slow)`,
    `type E = error; var _ E = JobFunc(slow)`,
    `var f JobFunc = slow; var _ Job = &f`,
    `var j Job = JobFunc(slow); var _ = j.(JobFunc)`,
    `func run[J Job](j J) { run(JobFunc(slow)) }`,
    `var _ JobFunc = slow; func last(p *[1]JobFunc) (j Job) { for _, j = range p {}; return }`,
  )
  expect refusal(adapter + code).contains("a function enters or leaves it at a.go:7")
}

test "a local variable gets no line, and lines are in order of place" {
  code = `
    func late() { f := func() {}; f = early; f() }
    func early() { slow() }
    `
  expect hook_offer(code).description.replace("x.io/m.", "") == `
    Stage 1 of 1
      adds a context to slow (a.go:5)
      together, since they share a function type:
        adds a context to late.func1 (a.go:3)
        adds a context to early (a.go:4)
      adds a context to late (a.go:3)

    The plan changes 4 signatures in 1 stage. Each stage type-checks.

    `
}

test "a literal outside any function changes its hook, unless its variable is an entry point" {
  code = `
    var hook = func() { go func() { slow() }() }
    func run() { hook() }
    `
  expect patched(code) == `
    var hook = func(ctx C) { go func() { slow(ctx) }() }
    func run(ctx C) { hook(ctx) }
    `
  expect patched(code, ["m.hook"]) == `var hook = func() { go func() { slow(context.TODO()) }() }`
  expect refusal("{code}\nvar _ = &hook") == `
    hook.func1 (a.go:3) needs a context, but can't take a parameter:
      its hook hook (a.go:3) can't change:
        a function enters or leaves it at a.go:5, in a way that isn't followed
      To allow a placeholder there, pass --entry hook
    `
}

test "a variable that calls through a hook needs to be an entry point" {
  code = `func one() int { slow(); return 1 }; var hook = one; var n = hook()`
  expect refusal(code).ends_with("pass --entry n")
  expect patched(code, ["m.n"]).ends_with("var n = hook(context.TODO())")
}

test "a placeholder that's a default for the context around a literal doesn't change a hook" {
  code = `
    var hook, kept = slow, func() {}
    func with(c C) { slow() }
    func stores(c C) { kept = func() { if c == nil { with(context.TODO()) } } }
    var later = func() { stores(context.TODO()) }
    `
  expect patched(code) == `func with(c C) { slow(c) }`
}

// How it's written.
test "a function type's new parameter comes first, and is named only if the others are" {
  code = `
    var a, b = []func(){slow}, make(map[int]func())
    func fill() { b[0] = (func())(a[0]); var c func() = a[0]; _ = c }
    func with(int) { slow() }
    var d func(int) = with
    var e func(ctx int) = d
    func run() { a[0](); go e(1); d = func(int) {} }
    `
  expect patched(code) == `
    var a, b = []func(C){slow}, make(map[int]func(C))
    func fill() { b[0] = (func(C))(a[0]); var c func(C) = a[0]; _ = c }
    func with(ctx C, _ int) { slow(ctx) }
    var d func(C, int) = with
    var e func(ctx2 C, ctx int) = d
    func run(ctx C) { a[0](ctx); go e(ctx, 1); d = func(ctx C, _ int) {} }
    `
}

test "a literal that gains a context hides none that it uses" {
  code = `
    var hook = slow
    func plain(c C) { hook = func() { slow() } }
    func hidden(ctx C) { hook = func() { _ = ctx; slow() }; for ctx := range 1 { _ = ctx; slow() } }
    `
  expect patched(code) == `
    func plain(c C) { hook = func(ctx C) { slow(ctx) } }
    func hidden(ctx2 C) { hook = func(ctx3 C) { _ = ctx2; slow(ctx3) }; for ctx := range 1 { _ = ctx; slow(ctx2) } }
    `
}

test "a declaration is split if only some of its hooks change" {
  code = `
    type T struct{ a, b, c []func() "tag" }
    var d, e func()
    var ( f, g func() )
    func fill(t T, h, i func()) (j, k func()) { t.b[0], d, g, h, j, k = slow, slow, slow, slow, slow, slow; return }
    var l, m func() = slow, nil
    var n, o func(func())
    func other() { n = func(func()) { slow() }; n = last }
    func last(func()) { slow() }
    `
  expect patched(code) == `
    type T struct{ a []func() "tag"; b []func(C) "tag"; c []func() "tag" }
    var d func(C); var e func()
    var ( f func(); g func(C) )
    func fill(t T, h func(C), i func()) (j, k func(C)) { t.b[0], d, g, h, j, k = slow, slow, slow, slow, slow, slow; return }
    var l, m func(C) = slow, nil
    var n, o func(C, func())
    func other() { n = func(ctx C, _ func()) { slow(ctx) }; n = last }
    func last(ctx C, _ func()) { slow(ctx) }
    `
}

test "a declaration is whole again once all of its hooks have changed" {
  sample = `
    -- a.go
    package m
    var  a, b func()
    func slow() {}
    func later() { a() }
    func init() { a, b = slow, later }
    `
  offer = offer_for(sample, Request { targets: ["m.slow"] }, 1)
  expect offer.patches[0].bytes.contains("+var  a func(context.Context); var b func()\n")
  expect offer.patches[1].bytes.contains("+var  a, b func(context.Context)\n")
}

// Hooks as targets.
test "a field that's a target gives its literal a context of its own" with scenarios {
  code = `
    package main

    import "context"

    func Query() {}

    type Server struct{ load func() }

    func New() *Server { return &Server{load: func() { Query() }} }

    func (s *Server) Handle(ctx context.Context) { s.load() }

    func main() { New().Handle(context.Background()) }
    `
  stdout = `
    Stage 1 of 1
      adds a context to m.Query (main.go:5)
      together, since they share a function type:
        adds a context to m.Server.load (main.go:7)
        adds a context to m.New.func1 (main.go:9)

    The plan changes 3 signatures in 1 stage. Each stage type-checks.

    `
  expect run_on(code, "--target m.Server.load") == CommandResult { stdout }
}

test "a variable, a field or a named type can be a target" {
  code = `
    type Task func()
    type T struct{ task Task }
    var task Task = func() {}
    func run(t T) { t.task() }
    `
  expect patched(code, [], [each("m.Task", "m.T.task", "m.task")]) == `
    type Task func(C)
    var task Task = func(ctx C) {}
    func run(ctx C, t T) { t.task(ctx) }
    `
}

test "a hook that can't change is refused as a target" {
  expect refusal(`var stop context.CancelFunc`, [], ["m.stop"]) == `
    stop (a.go:3) needs a context, but can't take a parameter:
      the function type at a.go:3 is outside the module, or a type argument
    `
}

// Hooks that have a context already.
test "a call through a hook that already has a context is followed" with scenarios {
  code = `
    package main

    import "context"

    func Query(ctx context.Context) {}

    var steps []func(context.Context)

    func init() { steps = append(steps, Query) }

    func Load() {
      for _, step := range steps {
        step(context.TODO())
      }
    }

    func main() { Load() }
    `
  stdout = `
    Stage 1 of 1
      adds a context to m.Load (main.go:11)

    The plan changes 1 signature in 1 stage. Each stage type-checks.
    A placeholder remains at the entry point m.main (main.go:17).

    `
  expect run_on(code, "--entry m.main") == CommandResult { stdout }
}

test "a hook that holds an outside interface's method leads to its implementations" {
  sample = `
    -- a.go
    package m
    import ("context"; "database/sql/driver")
    type T struct{ ping func(context.Context) error }
    func (T) Ping(c context.Context) error { slow(); return nil }
    func slow() {}
    func store(p driver.Pinger) T { return T{p.Ping} }
    func run(t T) { t.ping(context.TODO()) }
    `
  offer = offer_for(sample, Request { targets: ["m.slow"] })
  expect offer.description.contains("m.run ") and not offer.description.contains("m.store ")
}

test "a hook that has a context can be a target, and as an entry point its callers are left alone" {
  code = `
    var hook = func(c C) { slow() }
    var other = hook
    func run() { hook(context.TODO()) }
    `
  expect patched(code, [], ["m.other"]) == `func run(ctx C) { hook(ctx) }`
  expect patched(code, ["m.other"]) == `var hook = func(c C) { slow(c) }`
}

// Hooks that can't change.
test "a hook that's passed to outside code refuses the plan" with scenarios {
  code = `
    package main

    import "time"

    func Query() {}

    func doFetch() { Query() }

    var fetch = doFetch

    func Load() { fetch() }

    func Later() { time.AfterFunc(time.Second, fetch) }

    func main() {
      Load()
      Later()
    }
    `
  stderr = `
    ctxplan: there's no plan, because:
      m.doFetch (main.go:7) needs a context, but can't take a parameter:
        its hook m.fetch (main.go:9) can't change:
          a function enters or leaves it at main.go:13, in a way that isn't followed
        To allow a placeholder there, pass --entry m.doFetch

    `
  expect run_on(code, "--entry m.main") == CommandResult { exit_code: 1, stderr }
}

test "hooks that can't change are refused, with the place that prevents it" {
  code = `
    var hook = fetch
    func fetch() { slow() }
    var _ any = hook
    `
  expect refusal(code) == `
    fetch (a.go:4) needs a context, but can't take a parameter:
      its hook hook (a.go:3) can't change:
        a function enters or leaves it at a.go:5, in a way that isn't followed
      To allow a placeholder there, pass --entry fetch
    `
  expect patched(code, ["m.fetch"]) == `func fetch() { slow(context.TODO()) }`
}

test "so are hooks that hold an entry point, a method expression or a function that can't change" {
  expect refusal(`var all = []func(){slow, other}; func other() {}`, ["m.other"]) == `
    all (a.go:3) needs a context, but shares a function type with:
      other (a.go:3), which is an entry point
    `
  code = `
    type T int
    func (T) M() {}
    func with(T) { slow() }
    var all = []func(T){with, T.M}
    `
  expect refusal(code).contains("it's used as a value at a.go:6")
  expect refusal(`func bare(); var all = []func(){slow, bare}`).starts_with("bare (a.go:3) needs")
}

test "so are hooks in the signature of an entry point" {
  code = each(
    `func Serve(f func()) {}; func start() { Serve(slow) }`,
    `func Serve() []func() { return []func(){slow} }`,
    `func Serve(add func(func())) { add(slow) }`,
    `func Serve(c C, options struct{ f func() }) { options.f = slow }`,
    `type Task func(); func Serve(Task) {}; var _ Task = slow`,
  )
  expect refusal(code) == ""
  expect refusal(code, ["m.Serve"]).contains("signature of Serve (a.go:3), which is an entry point")
}

test "and hooks in a signature that can't change" {
  (code, place) = each(
    (`func use(f func()) {}; var _ any = use; func g() { use(slow) }`, "leaves it at a.go:3"),
    (`func bare(f func()); func g() { bare(slow) }`, "signature of bare (a.go:3)"),
    (`func use(f func(), n int) (func(), int) { return use(use(slow, 1)) }`, "the call at a.go:3"),
    (`var use func(func()); var _ = &use; func g() { use(slow) }`, "signature of use (a.go:3)"),
  )
  expect refusal(code).contains(place)
}

test "a hook in a method's signature can change once a match with outside code is ignored" {
  sample = `
    -- a.go
    package m
    import "y.io/z"
    var _ z.Doer
    type T struct{}
    func (T) Do(f func()) {}
    func slow() { T{}.Do(slow) }
    -- vendor/y.io/z/z.go
    package z
    type Doer interface{ Do(func()) }
    `
  request = Request { targets: ["m.slow"] }
  expect offer_for(sample, request) fails NoPlan { .. }
  ignoring = Request { ..request, ignored_matches: ["y.io/z.Doer"] }
  expect offer_for(sample, ignoring).patches.size == 1
}

test "hooks can't change if one is an entry point" {
  code = `
    var first = slow
    type T struct{ second func() }
    var t = T{first}
    `
  expect refusal(code, ["m.first"]).contains("first (a.go:3) is an entry point")
  expect refusal(code, ["m.T.second"]).contains("T.second (a.go:4) is an entry point")
}
