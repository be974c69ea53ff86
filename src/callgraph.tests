// What the Go side finds in real code.
import ./golang { Kind, Rejected }
import ./samples { load }

fn graph_of(sample: Str, kind: Kind = Kind {}) -> CallGraph {
  var module = load(sample)
  module.survey(kind, [], with_variables: false).code
}

fn Function.in_module(self) -> Str { @name.trim_prefix("x.io/m.").trim_prefix("x.io/m/") }

fn CallGraph.call_names(self) -> List<Text> {
  @calls.map(c => "{@functions[c.caller].in_module()} > {@functions[c.callee].in_module()}")
}

fn CallGraph.tie_names(self) -> List<Text> {
  @ties.map(t => "{@functions[t.first].in_module()} ~ {@functions[t.second].in_module()}")
}

fn CallGraph.names_where(self, keep: fn(Function) -> Bool) -> List<Text> {
  @functions.filter(keep).map(function => "{function.in_module()}")
}

fn CallGraph.pin_names(self) -> List<Text> {
  @functions.flat_map(function => {
    function.pins.map(pin => "{"{function.in_module()} {pin.reason} {pin.subject}".trim()}")
  })
}

test "calls are found through methods, embedding, interfaces, generics and closures" {
  sample = `
    -- a.go
    package m
    import ("context"; "x.io/m/b")
    type Outer struct{ *b.Box[int] }
    type Getter interface{ Get() int }
    func promoted(o Outer) { o.Get() }
    func dynamic(g Getter) { (g.Get)(); Getter.Get(g) }
    func closure() { go func() { b.Pair[int, int]() }() }
    func own() { _ = func(context.Context) { closure() } }
    var ready = b.Pair[int, bool]()
    var unused = 1
    -- b/b.go
    package b
    type Box[T any] struct{ item T }
    func (b *Box[T]) Get() T { return b.item }
    func Pair[A, B any]() bool { return true }
    `
  expect graph_of(sample).call_names() == [
    "promoted > b.Box.Get",
    "dynamic > Getter.Get",
    "dynamic > Getter.Get",
    "closure > b.Pair",
    "own.func1 > closure",
    "ready > b.Pair",
  ]
  expect graph_of(sample).pin_names() == ["ready initializer"]
}

test "a context counts in any position, under any name for its type" {
  sample = `
    -- a.go
    package m
    import (c "context"; "net/http")
    type Alias = c.Context
    type Wide interface{ c.Context; User() string }
    func second(int, c.Context) {}
    func alias(_ Alias) {}
    func wide(w Wide) {}
    func generic[C c.Context](ctx C) {}
    func handler(w http.ResponseWriter, r *http.Request) {}
    func outgoing(r *http.Request) {}
    func many(all ...c.Context) {}
    func anything(x any) {}
    func maker() c.Context { return nil }
    `
  expect graph_of(sample).names_where(function => function.has_context)
    == ["second", "alias", "wide", "generic", "handler"]
}

test "placeholders are found, apart from a default for nil" {
  sample = `
    -- a.go
    package m
    import "context"
    func todo() { _ = context.TODO() }
    func background() { _ = context.Background() }
    func careful(ctx context.Context) { if ctx == nil { ctx = context.TODO() } }
    `
  expect graph_of(sample).names_where(function => function.has_placeholder) == ["todo"]
}

// For each call to `slow`, its caller and the functions that its context comes from.
fn CallGraph.origin_names(self) -> List<Text> {
  @calls.filter(call => @functions[call.callee].short_name() == "slow").map(call => {
    origins = call.origins.map(id => " {@functions[id].in_module()}")
    "{@functions[call.caller].in_module()}:{origins.join("")}"
  })
}

test "a call passes what it gives to the parameters that take a context, and nothing else" {
  sample = `
    -- a.go
    package m
    import ("context"; "net/http")
    type T struct{}
    func slow(first any, c context.Context, rest ...any) {}
    func (T) slow(w http.ResponseWriter, r *http.Request) {}
    func two(context.Context) (int, context.Context) { return 0, nil }
    func others(c context.Context) { slow(c, context.Background(), context.TODO()) }
    func spread(c context.Context) { slow(two(c)) }
    func second(a, b context.Context) { slow(0, b) }
    func handler(w http.ResponseWriter, r *http.Request) { slow(0, r.Context()); T.slow(T{}, w, r) }
    func writer(w http.ResponseWriter, r *http.Request) { T{}.slow(w, nil) }
    func outgoing(r *http.Request) { slow(0, r.Context()) }
    `
  expect graph_of(sample).origin_names() == [
    "others:", "spread: spread", "second: second", "handler: handler", "handler: handler",
    "writer:", "outgoing:",
  ]
}

test "a context may come from the function around a literal, or from a literal inside it" {
  sample = `
    -- a.go
    package m
    import "context"
    func slow(context.Context) {}
    func out(c context.Context) { _ = func(context.Context) { slow(c) } }
    func in() { var c context.Context; _ = func(context.Context) { c = context.TODO() }; slow(c) }
    `
  expect graph_of(sample).origin_names() == ["out.func1: out", "in: in.func1"]
}

test "a method value, a generic function and a handler may be callbacks" {
  sample = `
    -- a.go
    package m
    import ("context"; "net/http")
    type I interface{ slow(context.Context) }
    type T struct{}
    type H struct{}
    func (T) slow(context.Context) {}
    func (H) slow(http.ResponseWriter, *http.Request) {}
    func slow[A any](context.Context, A) {}
    func retry(context.Context, func(context.Context)) {}
    func with[A any](A, func(context.Context, A), context.Context) {}
    func guard(w http.ResponseWriter, r *http.Request, next http.HandlerFunc) { next(w, r) }
    func values(i I) { retry(context.TODO(), T{}.slow); retry(context.Background(), i.slow) }
    func expression(c context.Context) { f := T.slow; f(T{}, c) }
    func generic(c context.Context) { with(1, slow, c); f := slow[int]; f(c, 1) }
    func typed[F ~func(context.Context)](f F) { f = T{}.slow; f(context.TODO()) }
    func handler(w http.ResponseWriter, r *http.Request) { guard(w, r, H{}.slow) }
    func route() { http.HandleFunc("/", H{}.slow) }
    var early = func() int { retry(context.TODO(), T{}.slow); return 0 }()
    `
  expect graph_of(sample).origin_names() == [
    "values: values",
    "values:",
    "expression: expression",
    "generic: generic",
    "generic: generic",
    "typed: typed",
    "handler: handler",
    "early: early",
  ]
}

test "a receiver of the context type is a context that the call passes" {
  sample = `
    -- a.go
    package m
    type Scope struct{}
    func None() *Scope { return nil }
    func (s *Scope) slow() {}
    func (s *Scope) own() { s.slow() }
    func chosen() { new(Scope).slow(); _ = None() }
    func waiting() { None().slow(); (*Scope).slow(None()) }
    func (s *Scope) run(func(), func(*Scope)) {}
    func helper() { None().run(new(Scope).slow, (*Scope).slow) }
    `
  expect graph_of(sample, Kind { type_name: "*x.io/m.Scope", placeholder: "x.io/m.None" })
      .origin_names()
    == ["Scope.own: Scope.own", "chosen:", "waiting: waiting", "waiting: waiting", "helper: helper"]
}

test "signatures that can't change are pinned" {
  sample = `
    -- a.go
    package main
    type T struct{}
    func main() { _ = value; _ = T{}.method; spread(two()) }
    func init() {}
    func (T) init() {}
    func (T) method() {}
    func value() {}
    func two() (int, int) { return 1, 2 }
    func spread(int, int) {}
    func assembly()
    func TestNotInATestFile() {}
    -- a_test.go
    package main
    func TestA() {}
    func Example() {}
    func Testify() {}
    `
  expect graph_of(sample).pin_names() == [
    "main run_by_go",
    "init run_by_go",
    "T.method used_as_value a.go:3",
    "value used_as_value a.go:3",
    "spread spread_call a.go:3",
    "assembly no_body",
    "TestA test",
    "Example test",
  ]
}

const own_kind: Str = `
  -- a.go
  package m
  type Scope struct{}
  type Box[T any] struct{}
  func None() *Scope { return nil }
  func (s *Scope) Wait() {}
  func byValue(s Scope) {}
  `

fn refusal(type_name: Str, placeholder: Str) -> Text {
  _ = graph_of(own_kind, Kind { type_name, placeholder }) catch Rejected(e) { return e.errors[0] }
  ""
}

test "the context type may be the module's own" {
  code = graph_of(own_kind, Kind { type_name: "*x.io/m.Scope", placeholder: "x.io/m.None" })
  expect code.names_where(function => function.has_context) == ["Scope.Wait"]
}

test "a context type or a placeholder that doesn't suit is refused" {
  expect refusal("Scope", "x.io/m.None") == "Scope isn't an import path, a dot and a name"
  expect refusal("x.io/m.Gone", "x.io/m.None") == "x.io/m doesn't declare Gone"
  expect refusal("x.io/n.Scope", "x.io/m.None").starts_with("can't import x.io/n")
  expect refusal("x.io/m.None", "x.io/m.None") == "x.io/m.None isn't a type without type parameters"
  expect refusal("x.io/m.Box", "x.io/m.None") == "x.io/m.Box isn't a type without type parameters"
  expect refusal("x.io/m.Scope", "x.io/m.None") == "x.io/m.None isn't a func() x.io/m.Scope"
}

test "an interface is tied to the types and interfaces that have all of its methods" {
  sample = `
    -- a.go
    package m
    type Store interface{ Load(string) int; Save() }
    type half struct{}
    func (half) Load(key string) int { return 0 }
    type whole struct{ half }
    func (*whole) Save() {}
    type lonely struct{}
    func (lonely) Load(string) int { return 0 }
    type other struct{}
    func (other) Load(int) int { return 0 }
    func (other) Save() {}
    func flush(x any) { x.(interface{ Save() }).Save() }
    `
  expect graph_of(sample).tie_names() == [
    "Store.Load ~ half.Load",
    "Store.Save ~ whole.Save",
    "flush.Save ~ Store.Save",
    "flush.Save ~ whole.Save",
    "flush.Save ~ other.Save",
  ]
}

test "generic interfaces and types are tied if some instances could match" {
  sample = `
    -- a.go
    package m
    type Repo[T any] interface{ Find(id int) ([]T, error) }
    type users struct{}
    func (users) Find(int) ([]string, error) { return nil, nil }
    type memory[V any] struct{}
    func (*memory[V]) Find(int) ([]V, error) { return nil, nil }
    type single struct{}
    func (single) Find(int) (string, error) { return "", nil }
    `
  expect graph_of(sample).tie_names() == ["Repo.Find ~ users.Find", "Repo.Find ~ memory.Find"]
}

test "a match with code outside the module pins the method" {
  sample = `
    -- a.go
    package m
    import ("encoding/json"; "os/exec")
    type T struct{}
    func (T) Error() string { return "" }
    func (T) MarshalText() ([]byte, error) { return json.Marshal(0) }
    type Job interface{ CombinedOutput() ([]byte, error) }
    var _ = exec.Command("true")
    `
  expect graph_of(sample).pin_names() == [
    "T.Error outside_interface error",
    "T.MarshalText outside_interface encoding.TextMarshaler",
    "Job.CombinedOutput outside_type os/exec.Cmd",
    "_ initializer",
  ]
}

test "a match with outside code that's only made at run time pins the method too" {
  sample = `
    -- a.go
    package m
    import ("errors"; "net"; "y.io/z")
    type T struct{}
    func (T) Unwrap() error { return errors.New("") }
    func (T) Validate() bool { return z.Accept(T{}) }
    func (T) Unasked() {}
    func tune(c net.Conn) { c.(interface{ SetNoDelay(bool) error }).SetNoDelay(true) }
    -- vendor/y.io/z/z.go
    package z
    type validator interface{ Validate() bool }
    type unasked interface{ Unasked() }
    func Accept(x any) bool { v, ok := x.(validator); return !ok || v.Validate() }
    `
  expect graph_of(sample).pin_names() == [
    `T.Unwrap outside_interface interface{Unwrap() error}`,
    "T.Validate outside_interface y.io/z.validator",
    "tune.SetNoDelay outside_type net.TCPConn",
  ]
}

test "a function is pinned wherever the comment that links it by name is" {
  sample = `
    -- a.go
    package m
    import _ "unsafe"
    //go:linkname pull x.io/m/b.pulled
    func pull(n int)
    -- b/b.go
    package b
    import _ "unsafe"
    //go:linkname pushed

    func pushed() {}
    func pulled(n int) {}
    func free() {}
    `
  expect graph_of(sample).pin_names() == ["pull no_body", "b.pushed no_body", "b.pulled no_body"]
}

test "hooks and literals are named after the declarations that they're in" {
  sample = `
    -- a.go
    package m
    import "context"
    type Command func(done func()) error
    type Server struct{ load func(); Command; options struct{ all map[string][]func() }; n int }
    type Runner interface{ Run(func(), int, func()) }
    type Tree []Tree
    var count, fetch = 0, func() {}
    var jobs chan func()
    func Pick(f func()) (int, func(), func()) {
      local := func(inner func()) {}
      _, _ = local, func(context.Context) {}
      return 0, nil, nil
    }
    `
  code = graph_of(sample)
  expect code.names_where(function => function.form == :named_hook)
    == ["Command", "Server.load", "Server.Command", "Server.options.all", "fetch"]
  expect code.names_where(function => function.form == :other_hook) == [
    "Command.done", "Runner.Run.param", "Runner.Run.param2", "Pick.f", "Pick.result",
    "Pick.result2", "Pick.local", "Pick.func2.inner",
  ]
  expect code.names_where(function => function.form == :literal) == ["count.func1", "Pick.func2"]
  expect code.names_where(function => function.has_context) == ["Pick.func1"]
}

// The hooks and functions that are joined to the package's variable `hook`, and its pins.
fn joined_to_hook(code: Str) -> Text {
  sample = `
    -- a.go
    package m
    import ("slices"; "strings"; "time")
    var _, _, _ = slices.Max[[]int], strings.Cut, time.Now
    type T struct{ field func() }
    func (T) M() {}
    func F() {}
    var hook func()

    `
  found = graph_of(sample + code)
  hook = found.functions.last_where(each => each.in_module() == "hook") else panic("it's declared")
  head = hook.joined else panic("a hook has a head")
  names = found.names_where(each => each.joined == head and each.in_module() != "hook")
  (names.sorted() + found.functions[head].pins.map(pin => "{pin.reason} {pin.subject}")).join(", ")
}

table Joining | joined: Str            | code: Str {
  assigned    | "F, T.M, f.func1, f.g" | `func f() { g := F; hook = g; g = T{}.M; (g) = func() {} }`
  composed    | "F, T.field"           | `var _ = []*T{{hook}, {field: F}}`
  passed      | "F, f.all"             | `func f(all ...func()) { f(hook, F); f(all[1:]...) }`
  returned    | "f.g, f.result"        | `func f() (int, func()) { _, g := f(); g(); return 1, hook }`
  ranged      | "all, f.g"             | `var all []func(); func f() { for _, g := range append(all, hook) { g() } }`
  looked_up   | "all"                  | `var all map[int]func(); func f() { hook, _ = all[len(all)] }`
  converted   | "C, C, F, c"           | `type C func(); var c C = F; func f() { C(hook)() }`
  aliased     | "A, a, b"              | `type A = func(); var a A = hook; var b []A`
  received    | "C, C, C.Run"          | `type C func(); func (c C) Run() { C(hook).Run(); C.Run(c) }`
  implemented | "I.Do.f, T.Do.g"       | `type I interface{ Do(f func()) }; func (T) Do(g func()) { hook = g }`
  nested      | "f.g, run.param"       | `var run func(func()) = f; func f(g func()) { hook = g }`
  recast      | "T.field, U.field"     | `type U struct{ field func() }; var _ = U(T{hook})`
  generic     | "f.g"                  | `func f[A any](a A, g func()) { f(a, hook) }`
  harmless    | ""                     | `func f() { if hook != nil { hook = nil }; _ = hook; go hook() }`
}

test "hooks are joined where a function goes from one to another" {
  joining = each(Joining.all)
  expect joined_to_hook(joining.code) == joining.joined
}

test "a hook is pinned where a function enters or leaves it in any other way" {
  code = each(
    `func f() { time.AfterFunc(0, hook) }`,
    `func f() { hook = new(strings.Builder).Reset }`,
    `func f(c chan func()) { c <- hook }`,
    `func f(c chan func()) { hook = <-c }`,
    `func f(c chan func()) { for hook = range c {} }`,
    `func f(all func(func(func()) bool)) { for hook = range all {} }`,
    `var _ any = hook`,
    `var _ = []any{hook}`,
    `func f(x any) { hook, _ = x.(func()) }`,
    `func f(x any) { switch x := x.(type) { case func(): hook = x } }`,
    `var _ any = struct{ f func() }{hook}`,
    `func f(g func()) { hook = g; println(f) }`,
    `var _ = &hook`,
    `func f(p *func()) { *p = hook }`,
    `func f[A any](a A) { f(hook) }`,
    `func f[A ~func()](a A) { hook = a }`,
    `type B[A any] struct{ a A }; var _ = B[func()]{hook}`,
    `type C func(); var c chan C; func f() { hook = C(nil); (<-c)() }`,
    `func f(all []func()) { copy(all, []func(){hook}) }`,
    `type I[A any] interface{ Do(A) }; func (T) Do(g func()) { hook = g }`,
  )
  expect joined_to_hook(code).ends_with("open_hook a.go:8")
}

test "a hook is pinned if its function type can't be edited, or a call can't" {
  expect joined_to_hook(`type L[A any] []A; var l = L[func()]{hook}`)
    .ends_with("foreign_type a.go:8")
  expect graph_of("-- a.go\npackage m\nfunc f(g func(int, int) (int, int)) \{ g(g(1, 2)) }")
      .pin_names()
    == ["f.g spread_call a.go:2"]
}
