import ./journeys { Journey, Origin, Place, Program, Route, Way }
import ./offers { final_line, offer_for, one_file, with_entry_context }
import ./sketches { Id, Stroke, is_joined, sketch }

test "a method may come to match an interface that has nothing to do with the targets" {
  sample = `
    -- a.go
    package m
    import "context"
    type Job struct{}
    func (Job) Run() {}
    type Service interface{ Run(context.Context) }
    func start(s Service) { s.Run(context.TODO()) }
    `
  expect offer_for(sample, Request { targets: ["m.Job.Run"] }).patches.size == 1
}

test "constraints, promoted methods and a package's own tests are threaded" {
  sample = `
    -- a.go
    package m
    type G[T any] struct{}
    func (G[T]) Slow(T) {}
    func Use[T any, S interface{ Slow(T) }](s S, t T) { s.Slow(t) }
    -- a_test.go
    package m
    import "testing"
    type fake struct{ G[int] }
    func (G[T]) extra(t T) { Use(G[T]{}, t) }
    func TestA(t *testing.T) { fake{}.extra(1); (*fake).Slow(&fake{}, 2) }
    `
  patches = offer_for(sample, Request { targets: ["m.G.Slow"], tests_are_entries: true }, 1).patches
  expect final_line(patches, "func Use")
    == `func Use[T any, S interface{ Slow(context.Context, T) }](ctx context.Context, s S, t T) { s.Slow(ctx, t) }`
  expect final_line(patches, "func TestA")
    == `func TestA(t *testing.T) { fake{}.extra(context.TODO(), 1); (*fake).Slow(&fake{}, context.TODO(), 2) }`
}

test "a recursion by way of a callback changes in one stage" {
  sample = `
    -- a.go
    package m
    import "context"
    func slow() {}
    func retry(c context.Context, try func(context.Context)) { try(c) }
    func walk() { retry(context.TODO(), func(context.Context) { visit() }) }
    func visit() { slow(); walk() }
    `
  expect offer_for(sample, Request { targets: ["m.slow"] }, 1).patches.size == 2
}

test "a placeholder is followed through an outside interface, to just the method that it's given to" {
  sample = `
    -- a.go
    package m
    import ("context"; "database/sql/driver")
    type Slow struct{}
    type Quick struct{}
    func slow() {}
    func (Slow) Ping(c context.Context) error { slow(); return nil }
    func (Quick) Ping(c context.Context) error { return context.TODO().Err() }
    func call(p driver.Pinger) { p.Ping(context.TODO()) }
    func value(p driver.Pinger) { ping := p.Ping; ping(context.TODO()) }
    func detached(p driver.Pinger) { p.Ping(context.Background()) }
    func quick() { Quick{}.Ping(context.TODO()) }
    func other(r driver.SessionResetter) { r.ResetSession(context.TODO()) }
    `
  patches = offer_for(sample, Request { targets: ["m.slow"] }).patches
  expect patches.size == 1
  expect patches[0].bytes.utf8_lossy().lines().filter(line => line.starts_with("+func")) == [
    `+func slow(ctx context.Context) {}`,
    `+func (Slow) Ping(c context.Context) error { slow(c); return nil }`,
    `+func call(ctx context.Context, p driver.Pinger) { p.Ping(ctx) }`,
    `+func value(ctx context.Context, p driver.Pinger) { ping := p.Ping; ping(ctx) }`,
  ]
}

test "the last check notices a missing context, or a placeholder that's left" {
  (code, goal) = sketch([:chain(2), :entry(2)])
  plan = Plan(code, goal, 1)
  expect is_finished(plan, sketch([:context(0), :context(1), :placeholder(2)]).0)
  expect not is_finished(plan, sketch([:context(0), :placeholder(2)]).0)
  expect not is_finished(plan, sketch([:context(0), :context(1), :placeholder(each(1, 3))]).0)
  expect not is_finished(plan, sketch([:context(0), :context(1), :context(each(2, 3))]).0)
}

// Writes a sketch as Go, with a line for each function. Function n is a method of the type Tn. Tied
// functions get the same name, and an interface that has it.
fn as_go(code: CallGraph) -> List<Text> {
  var names = List.filled_by(8, id => id)
  for tie in code.ties {
    (from, to) = (names[tie.first], names[tie.second])
    for edit name in names {
      if name == from { name = to }
    }
  }

  var lines = List<Text>()
  for id, function in code.functions {
    var body = if function.has_placeholder { "_ = context.TODO(); " } else { "" }
    for call in code.calls.filter(call => call.caller == id) {
      at_hand = if function.has_context { "c" } else { "context.Background()" }
      context = if code.functions[call.callee].has_context { ", {at_hand}" } else { "" }
      body.add("T{call.callee}\{}.M{names[call.callee]}(1{context}); ")
    }

    parameters = if function.has_context { "n int, c context.Context" } else { "n int" }
    lines.push("func (T{id}) M{names[id]}({parameters}) \{ {body}}")
    if names[id] == id { lines.push("type I{id} interface\{ M{id}({parameters}) }") }
    lines.push("type T{id} struct\{}")
    if not function.pins.is_empty() { lines.push("var _ = T{id}.M{names[id]}") }
  }

  lines
}

test "generated modules are refused for a reason, or end as the spec says" (
  strokes: List<Stroke>,
  extra: Id,
) {
  set_time_limit(120s)
  (code, goal) = sketch(strokes)
  lines = as_go(code)
  request = Request {
    targets: goal.targets.map(id => "m.T{id}.*"),
    entries: goal.entries.keys().map(id => "m.T{id}.*"),
  }

  sample = "-- a.go\npackage m\nimport \"context\"\nvar  _ context.Context\n{lines.join("\n")}"
  patches = offer_for(sample, request, 1 + extra).patches catch NoPlan(_) {
    expect strokes.any(stroke => stroke is :pin(_) | :entry(_))
    return
  }

  for id, function in code.functions {
    start = "func (T{id})"
    before = lines.first_where(line => line.starts_with(start)) else panic("each has a line")
    after = final_line(patches, start) else before
    contexts = after.count("context.Context")
    expect contexts <= 1
    if function.has_context or goal.targets.has(id) { expect contexts == 1 }
    if goal.entries.has(id) {
      expect contexts == before.count("context.Context")
    } else if after != before or goal.targets.has(id) {
      expect not after.contains("TODO")
    }
  }
}

// The functions of a sketch whose lines a patch gives a context parameter.
fn signatures_in(patch: Patch) -> List<Size> {
  text = patch.bytes.utf8_lossy()
  ids: List<Size> = [0, 1, 2, 3, 4, 5, 6, 7]
  ids.filter(id => {
    before = text.lines().first_where(line => line.starts_with("-func (T{id})")) else return false
    after = final_line([patch], "func (T{id})") else return false
    after.count("context.Context") > before.count("context.Context")
  })
}

type Join = call(Id, Id) | tie(Id, Id)
type Joins = List<Join> where it.size <= 10

// This reads the patches' own text, and compares it with how the module was put together.
test "each patch changes the signatures that are needed, in whole groups that fit" (
  joins: Joins,
  top: Id,
  extra: Id,
) {
  set_time_limit(120s)
  strokes = joins.map(join => match join {
    :call(caller, callee) => Stroke.call(caller, callee)
    :tie(first, second) => Stroke.tie(first, second)
  })

  (code, _) = sketch(strokes + [Stroke.chain(top)])
  waits = code.calls.map(call => (call.caller, call.callee))
    + code.ties.flat_map(tie => [(tie.first, tie.second), (tie.second, tie.first)])
  size = 1 + extra / 2
  sample = "-- a.go\npackage m\nvar  _ int\n{as_go(code).join("\n")}"
  patches = offer_for(sample, Request { targets: ["m.T0.*"] }, size).patches
  stages = patches.map(signatures_in)

  for id in 0..8 {
    expect stages.count(stage => stage.has(id)) == if is_joined(waits, id, 0) { 1 } else { 0 }
  }

  for at, stage in stages {
    // The interfaces' methods count toward the size too.
    interfaces = patches[at].bytes.utf8_lossy().count("\n+type I")
    expect stage.size + interfaces <= size or stage.all(a => stage.all(b => is_joined(waits, a, b)))
    for later in stages[at + 1..] {
      expect not stage.any(a => later.any(b => is_joined(waits, a, b)))
    }
  }
}

// The patches have to give exactly the text that the model does, and the warnings its functions.
fn expect_threaded(program: Program) {
  places: List<Place> = [0, 1, 2, 3]
  lines = places.map(id => program.line(id))
  sample = "-- a.go\n{journeys.preamble}\n{lines.join("\n")}"
  entries: List<Text> = if program.entry is some(id) { ["m.F{id}"] } else { [] }
  Offer { patches, warnings, .. } = offer_for(sample, Request { targets: ["m.F0"], entries }, 1)
  for id in places {
    after = final_line(patches, "func F{id}") else lines[id]
    expect after == program.line(id, program.on_the_way())
    expect warnings.any(warning => warning.starts_with("x.io/m.F{id}"))
      == program.journeys.any(journey => journey.caller == id and program.needs_warning(journey))
  }

  expect final_line(patches, "func retry") is none
}

// F2's placeholder is replaced just if F1 turns out to be on the way.
fn expect_judged(journey: Journey, has_context: [Bool; 4]) {
  above = Journey { caller: 2, callee: 1, origin: :placeholder }
  has_stray_placeholder = [false, true, false, false]
  expect_threaded(Program { has_context, journeys: [journey, above], has_stray_placeholder })
}

test "by each route, a call is judged by the context that it passes" {
  set_time_limit(120s)
  journey = Journey { caller: 1, callee: 0, origin: each(Origin.all), route: each(Route.all) }
  expect_judged(journey, [true, each(false, true), false, false])
}

test "by each way, a callback is judged by the context that it's passed" {
  set_time_limit(120s)
  (has_literal, target_has_context) = each((false, true), (true, true), (true, false))
  journey = Journey {
    caller: 1,
    callee: 0,
    origin: each(Origin.all),
    way: each(Way.all),
    has_literal,
  }

  expect_judged(journey, [target_has_context, each(false, true), false, false])
}

test "just the functions whose context reaches the target are threaded" (program: Program) {
  set_time_limit(120s)
  expect_threaded(program)
}

test "a function is warned of once, at its first call whose context isn't followed" {
  sample = `
    -- a.go
    package m
    import ("context"; "database/sql/driver")
    type S struct{ ctx context.Context }
    func (s S) slow(context.Context) S { return s }
    func (s S) Ping(c context.Context) error { s.slow(c); return nil }
    func quick(context.Context) {}
    func chained(s S) {
      quick(s.ctx)
      s.slow(context.Background()).
        slow(s.ctx).
        slow(s.ctx)
    }
    func outside(s S, p driver.Pinger) { p.Ping(s.ctx) }
    func empty(s S) { s.slow(nil) }
    func mixed(s S) { c := s.ctx; if c == nil { c = context.Background() }; s.slow(c) }
    func allowed(s S) { s.slow(s.ctx) }
    `
  request = Request { targets: ["m.S.slow"], entries: ["m.allowed"] }
  expect offer_for(sample, request).warnings == [
    "x.io/m.chained passes a context at a.go:10 that isn't followed, so a placeholder may remain",
    "x.io/m.outside passes a context at a.go:13 that isn't followed, so a placeholder may remain",
    "x.io/m.empty passes a context at a.go:14 that isn't followed, so a placeholder may remain",
  ]
}

// `code` begins on line 3.
fn entry_offer(code: Str, size: StageSize = 10, passes_variables: Bool = true) -> Offer {
  request = Request { ..with_entry_context, entries_pass_variables: passes_variables }
  rest = `
    func slow(...any) {}
    func fresh() C { return context.Background() }
    `
  offer_for(one_file("{code}\n{rest}"), request, size)
}

// The lines that follow "The plan changes".
fn closing_lines(offer: Offer) -> List<Text> {
  lines = offer.description.replace("x.io/m", "m").lines().map(line => "{line}")
  at = lines.find_where(line => line.starts_with("The plan changes")) else panic("there's a plan")
  copy lines[at + 1..]
}

test "an entry point passes its variable from the stage in which the callee changes" {
  code = `
    func middle() { c := fresh(); slow(c) }
    func Entry() { c := fresh(); slow(c); middle() }
    `
  patches = entry_offer(code, 1).patches
  expect final_line(patches[..1], "func middle")
    == `func middle() { c := fresh(); slow(context.TODO(), c) }`
  expect final_line(patches[..1], "func Entry")
    == `func Entry() { c := fresh(); slow(c, c); middle() }`
  expect final_line(patches, "func middle")
    == `func middle(ctx context.Context) { c := fresh(); slow(ctx, c) }`
  expect final_line(patches, "func Entry") == `func Entry() { c := fresh(); slow(c, c); middle(c) }`
}

test "it passes it through a hook, but not in a literal that has or gains a context" {
  code = `
    var hook = func() {}; func init() { hook = stored }; func stored() { slow() }
    func Entry() { c := fresh(); hook(); hook = func() { slow(c) }; func(k C) { slow() }(c) }
    func EntryWith(own C) { c := fresh(); slow(c) }
    var EntryValue = func() int { c := fresh(); slow(c); return 0 }()
    `
  offer = entry_offer(code)
  expect final_line(offer.patches, "func Entry(")
    == `func Entry() { c := fresh(); hook(c); hook = func(ctx context.Context) { slow(ctx, c) }; func(k C) { slow(k) }(c) }`
  expect final_line(offer.patches, "func EntryWith")
    == `func EntryWith(own C) { c := fresh(); slow(own, c) }`
  expect closing_lines(offer)
    == ["m.Entry passes its variable c at a.go:4.", "m.EntryValue passes its variable c at a.go:6."]
}

test "placeholders that were there stay, and keep their entry point's line unless they're compared" {
  code = `
    func slowWith(C) {}
    func EntryGiven() { c := fresh(); slowWith(context.TODO()); slow(c) }
    func EntryStray() { c := fresh(); slow(c); _ = context.TODO() }
    func EntryCompared() { c := fresh(); slow(c == context.TODO()) }
    `
  offer = entry_offer(code)
  expect final_line(offer.patches, "func EntryGiven")
    == `func EntryGiven() { c := fresh(); slowWith(context.TODO()); slow(c, c) }`
  expect closing_lines(offer) == [
    "A placeholder remains at the entry point m.EntryGiven (a.go:4).",
    "A placeholder remains at the entry point m.EntryStray (a.go:5).",
    "m.EntryGiven passes its variable c at a.go:4.",
    "m.EntryStray passes its variable c at a.go:5.",
    "m.EntryCompared passes its variable c at a.go:6.",
  ]
}

test "each variable gets a line for its first call that changes, in order of path and position" {
  sample = `
    -- z.go
    package m
    import "context"
    type T struct{}
    func (t T) Slow() T { return t }
    func quick(...any) {}
    func Entry() {
      c := context.Background(); quick(c)
      { c := c; quick(c); T{}.Slow() }
      T{}.Slow().
        Slow()
    }
    -- a/a.go
    package a
    import ("context"; "x.io/m")
    func Entry() { c := context.Background(); m.T{}.Slow(); _ = c }
    `
  expect closing_lines(offer_for(sample, Request { ..with_entry_context, targets: ["m.T.Slow"] }))
    == [
      "m/a.Entry passes its variable c at a/a.go:3.",
      "m.Entry passes its variable c at z.go:8.",
      "m.Entry passes its variable c at z.go:9.",
    ]
}

test "a file isn't given an import for a placeholder that it doesn't get" {
  sample = `
    -- a.go
    package m
    import "context"
    func slow() {}
    func fresh() context.Context { return context.Background() }
    -- b.go
    package m
    func  Entry() { context := fresh(); _ = context; slow() }
    `
  patch = offer_for(sample, with_entry_context).patches[0].bytes.utf8_lossy()
  expect patch.contains("_ = context; slow(context) }") and not patch.contains("+import")
}

test "there's a warning where an entry point passes a variable that has ended" {
  code = `
    func start(c C) (C, func()) { return context.WithCancel(c) }
    func EntryDone() { c := fresh(); slow(); <-c.Done(); slow(); slow() }
    func EntryStopped() { c, stop := start(fresh()); c = context.WithValue(c, 1, 1); stop(); slow() }
    func EntryDeferred() { c := fresh(); defer slow(); <-c.Done() }
    var EntryValue = func() int { c := fresh(); <-c.Done(); slow(); return 0 }()
    func EntryCareful() { c, stop := start(fresh()); defer stop(); slow(c) }
    func EntryShutdown() { c := fresh(); <-c.Done(); d, stop := start(fresh()); slow(d); stop() }
    func EntryReplaced() { c, stop := start(fresh()); c = context.TODO(); stop(); slow(c) }
    func gains() { c := fresh(); <-c.Done(); slow() }
    `
  offer = entry_offer(code)
  expect final_line(offer.patches, "func EntryDeferred")
    == `func EntryDeferred() { c := fresh(); defer slow(c); <-c.Done() }`
  expect offer.warnings == [
    "x.io/m.EntryDone passes on its context at a.go:4, after it has ended",
    "x.io/m.EntryStopped passes on its context at a.go:5, after it has ended",
    "x.io/m.EntryDeferred passes on its context at a.go:6, after it has ended",
    "x.io/m.EntryValue passes on its context at a.go:7, after it has ended",
  ]
  expect entry_offer(code, passes_variables: false).warnings == []
}

test "there's a warning for a stored literal that keeps an entry point's variable" {
  code = `
    var hook func()
    func EntryKept() { c := fresh(); hook = func() { slow(c); slow() } }
    func EntryDerived() { c := fresh(); hook = func() { d := context.WithValue(c, 1, 1); slow(d) } }
    func EntryOwn() { c := fresh(); hook = func() { d := fresh(); slow(c, d) } }
    func EntryLate() { hook = func() { slow() }; c := fresh(); _ = c }
    func EntryLocal() { c := fresh(); f := func() { slow(c) }; f() }
    `
  expect entry_offer(code).warnings == [
    "x.io/m.EntryKept gives its context to a literal at a.go:4 that's stored in x.io/m.hook",
    "x.io/m.EntryDerived gives its context to a literal at a.go:5 that's stored in x.io/m.hook",
  ]
  expect entry_offer(code, passes_variables: false).warnings == []
}
