// Whole plans for modules that store functions.
import ./golang { Kind }
import ./planner { NoPlan, Offer }
import ./requests { Request }
import ./samples { load, source_of }

// The module's one file begins with `code`, on line 3. Its odd spacing keeps it from being
// formatted.
fn offer_for(code: Str, entries: List<Text> = [], targets: List<Text> = ["m.slow"]) -> Offer {
  sample =
    "-- a.go\npackage m\nimport  \"context\"\n{code}\nfunc slow() \{}\ntype C = context.Context"
  planner.offer(load(sample), source_of(sample), Kind {}, Request { targets, entries }, 100)
}

// The lines that the plan writes, apart from the target's.
fn patched(code: Str, entries: List<Text> = [], targets: List<Text> = ["m.slow"]) -> Text {
  text = offer_for(code, entries, targets).patches[0].bytes.utf8_lossy()
  added = text.lines().filter(line => line.starts_with("+") and not line.starts_with("+++"))
  added
    .map(line => "{line[1..].replace("context.Context", "C")}")
    .filter(line => not line.starts_with("func slow("))
    .join("\n")
}

fn refusal(code: Str, entries: List<Text> = [], targets: List<Text> = ["m.slow"]) -> Text {
  _ = offer_for(code, entries, targets) catch NoPlan(refused) {
    return refused.reasons.join("\n").replace("x.io/m.", "")
  }

  ""
}

test "a function type's new parameter comes first, and is named only if the others are" {
  code = `
    var a, b = []func(){slow}, make(map[int]func())
    func fill() { b[0] = (func())(a[0]); var c func() = a[0]; _ = c }
    func with(int) { slow() }
    var d func(int) = with
    var e func(ctx int) = d
    func run() { a[0](); go e(1); d = func(int) {} }
    `
  expect patched(code) == `
    var a, b = []func(C){slow}, make(map[int]func(C))
    func fill() { b[0] = (func(C))(a[0]); var c func(C) = a[0]; _ = c }
    func with(ctx C, _ int) { slow(ctx) }
    var d func(C, int) = with
    var e func(ctx2 C, ctx int) = d
    func run(ctx C) { a[0](ctx); go e(ctx, 1); d = func(ctx C, _ int) {} }
    `
}

test "a literal that gains a context hides none that it uses" {
  code = `
    var hook = slow
    func plain(c C) { hook = func() { slow() } }
    func hidden(ctx C) { hook = func() { _ = ctx; slow() }; for ctx := range 1 { _ = ctx; slow() } }
    `
  expect patched(code) == `
    func plain(c C) { hook = func(ctx C) { slow(ctx) } }
    func hidden(ctx2 C) { hook = func(ctx3 C) { _ = ctx2; slow(ctx3) }; for ctx := range 1 { _ = ctx; slow(ctx2) } }
    `
}

test "a local variable gets no line, and lines are in order of place" {
  code = `
    func late() { f := func() {}; f = early; f() }
    func early() { slow() }
    `
  expect offer_for(code).description.replace("x.io/m.", "") == `
    Stage 1 of 1
      adds a context to slow (a.go:5)
      together, since they share a function type:
        adds a context to late.func1 (a.go:3)
        adds a context to early (a.go:4)
      adds a context to late (a.go:3)

    The plan changes 4 signatures in 1 stage. Each stage type-checks.

    `
}

test "hooks that can't change are refused, with the place that prevents it" {
  code = `
    var hook = fetch
    func fetch() { slow() }
    var _ any = hook
    `
  expect refusal(code) == `
    fetch (a.go:4) needs a context, but can't take a parameter:
      its hook hook (a.go:3) can't change:
        a function enters or leaves it at a.go:5, in a way that isn't followed
      To allow a placeholder there, pass --entry fetch
    `
  expect patched(code, ["m.fetch"]) == `func fetch() { slow(context.TODO()) }`
}

test "so are hooks that hold an entry point, a method expression or a function that can't change" {
  expect refusal(`var all = []func(){slow, other}; func other() {}`, ["m.other"]) == `
    all (a.go:3) needs a context, but shares a function type with:
      other (a.go:3), which is an entry point
    `
  code = `
    type T int
    func (T) M() {}
    func with(T) { slow() }
    var all = []func(T){with, T.M}
    `
  expect refusal(code).contains("it's used as a value at a.go:6")
  expect refusal(`func bare(); var all = []func(){slow, bare}`).starts_with("bare (a.go:3) needs")
}

test "so are hooks in the signature of an entry point" {
  code = each(
    `func Serve(f func()) {}; func start() { Serve(slow) }`,
    `func Serve() []func() { return []func(){slow} }`,
    `func Serve(add func(func())) { add(slow) }`,
    `func Serve(c C, options struct{ f func() }) { options.f = slow }`,
    `type Task func(); func Serve(Task) {}; var _ Task = slow`,
  )
  expect refusal(code) == ""
  expect refusal(code, ["m.Serve"]).contains("signature of Serve (a.go:3), which is an entry point")
}

test "and hooks in a signature that can't change" {
  (code, place) = each(
    (`func use(f func()) {}; var _ any = use; func g() { use(slow) }`, "leaves it at a.go:3"),
    (`func bare(f func()); func g() { bare(slow) }`, "signature of bare (a.go:3)"),
    (`func use(f func(), n int) (func(), int) { return use(use(slow, 1)) }`, "the call at a.go:3"),
    (`var use func(func()); var _ = &use; func g() { use(slow) }`, "signature of use (a.go:3)"),
  )
  expect refusal(code).contains(place)
}

test "a hook in a method's signature can change once a match with outside code is ignored" {
  sample = `
    -- a.go
    package m
    import "y.io/z"
    var _ z.Doer
    type T struct{}
    func (T) Do(f func()) {}
    func slow() { T{}.Do(slow) }
    -- vendor/y.io/z/z.go
    package z
    type Doer interface{ Do(func()) }
    `
  request = Request { targets: ["m.slow"] }
  expect planner.offer(load(sample), source_of(sample), Kind {}, request, 10) fails NoPlan { .. }
  ignoring = Request { ..request, ignored_matches: ["y.io/z.Doer"] }
  expect planner.offer(load(sample), source_of(sample), Kind {}, ignoring, 10).patches.size == 1
}
