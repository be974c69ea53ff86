import ./golang { Kind }
import ./requests { Request }
import ./samples { files_of, load }

// Threads a context to `slow` in a module of one file, a function at a time. Returns the file's
// lines that are new after `done` stages, or after all of them.
pub fn new_lines(code: Str, done: Size? = none, entries: List<Text> = []) -> Text {
  sample = "-- a.go\npackage m\n{code}"
  var module = load(sample)
  survey = module.survey(Kind {}, [], with_variables: false)
  goal = Request { targets: ["*.slow"], entries }.goal_in(survey.code)
  plan = Plan(survey.code, goal, 1)

  var file = files_of(sample)[0]
  before = Set.of(file.text.lines().map(line => "{line}"))
  file.text = text_after(plan, survey.layouts[0], file.text, done else plan.stages.size)
  expect module.check_with([file]) == []
  file.text.lines().filter(line => not line.is_blank() and not before.has(line)).join("\n")
}

test "a placeholder moves up a stage at a time, and ends at the entry point" {
  code = `
    func slow() {}
    func middle(n int) { slow() }
    func top() { middle(1) }
    `
  expect new_lines(code, 0, ["m.top"]) == ""
  expect new_lines(code, 1, ["m.top"]) == `
    import "context"
    func slow(ctx context.Context) {}
    func middle(n int) { slow(context.TODO()) }
    `
  expect new_lines(code, 2, ["m.top"]) == `
    import "context"
    func slow(ctx context.Context) {}
    func middle(ctx context.Context, n int) { slow(ctx) }
    func top() { middle(context.TODO(), 1) }
    `
}

test "every form of call and of parameter list gets its context" {
  code = `
    import "context"
    var _ context.Context
    type I interface{ slow(int, ...string) }
    type T struct{}
    func (T) slow(int, ...string) {}
    func slow[A any](
      a A,
    ) A { return a }
    func calls(i I, all []string) {
      T.slow(T{}, slow(slow[int](1)))
      defer i.slow(/* why */ 1, all...)
      go slow(
        true)
    }
    `
  expect new_lines(code) == `
    type I interface{ slow(context.Context, int, ...string) }
    func (T) slow(ctx context.Context, _ int, _ ...string) {}
      ctx context.Context,
    func calls(ctx context.Context, i I, all []string) {
      T.slow(T{}, ctx, slow(ctx, slow[int](ctx, 1)))
      defer i.slow(ctx, /* why */ 1, all...)
        ctx,
    `
}

test "a context that's already there is used, and is named if it has to be" {
  code = `
    import ("context"; "net/http")
    func slow() {}
    func named(n int, c context.Context) { go func() { slow() }() }
    func blank(_ context.Context) { slow() }
    func unnamed(int, context.Context) { slow() }
    func handler(w http.ResponseWriter, r *http.Request) { slow() }
    var literal = func(http.ResponseWriter, *http.Request) { slow() }
    `
  expect new_lines(code) == `
    func slow(ctx context.Context) {}
    func named(n int, c context.Context) { go func() { slow(c) }() }
    func blank(ctx context.Context) { slow(ctx) }
    func unnamed(_ int, ctx context.Context) { slow(ctx) }
    func handler(w http.ResponseWriter, r *http.Request) { slow(r.Context()) }
    var literal = func(_ http.ResponseWriter, req *http.Request) { slow(req.Context()) }
    `
}

test "a new name never captures another, and a hidden context is renamed" {
  code = `
    import "context"
    var ctx = context.Background()
    func slow() {}
    func global() { _ = ctx; slow() }
    func field(s struct{ c context.Context }) { _ = s.c; slow() }
    func inner(c context.Context) { { c := context.WithoutCancel(c); slow(); _ = c } }
    func hidden(c context.Context) { slow(); for c := range 2 { slow(); _ = c } }
    func nested(c context.Context) { _ = func(_ context.Context) { slow(); _ = c }; { c := 1; slow(); _ = c } }
    `
  expect new_lines(code) == `
    func slow(ctx context.Context) {}
    func global(ctx2 context.Context) { _ = ctx; slow(ctx2) }
    func field(ctx context.Context, s struct{ c context.Context }) { _ = s.c; slow(ctx) }
    func inner(c context.Context) { { c := context.WithoutCancel(c); slow(c); _ = c } }
    func hidden(ctx context.Context) { slow(ctx); for c := range 2 { slow(ctx); _ = c } }
    func nested(ctx context.Context) { _ = func(ctx2 context.Context) { slow(ctx2); _ = ctx }; { c := 1; slow(ctx); _ = c } }
    `
}

test "the package is imported under another name where its own is taken" {
  code = `
    func slow() {}
    func top(context string) { slow() }
    `
  expect new_lines(code, 1).contains("func top(context string) \{ slow(context2.TODO()) }")
  expect not new_lines(code, 2).contains("context2")
  expect new_lines("import c \"context\"\nvar _ c.Context\nfunc slow() \{}")
    == "func slow(ctx c.Context) \{}"
  expect new_lines("var context int\nfunc slow() \{}")
    == "import context2 \"context\"\nfunc slow(ctx context2.Context) \{}"
}

test "a list whose items are all commented out gets its context" {
  code = `
    func slow(options ...int) {}
    func top() {
      slow(
        // 1,
      )
    }
    `
  expect new_lines(code).ends_with("func top(ctx context.Context) \{\n  \tctx,")
}

test "a context is added to any list, whatever comes after its parenthesis" {
  gap = each("", " ", "\n", "\r\n\t", "\n\n", " // a\n", "\n\t// a\n", "/* a */", "/* a\n*/")
  (parameter, argument) = each(("", ""), ("n int", "1"), ("...int", ""), ("int,\n", "1,\n"))
  code = `
    type I interface{ slow(GAPPARAMETER) }
    type T struct{}
    func (T) slow(GAPPARAMETER) {}
    func top(i I) { i.slow(GAPARGUMENT); T.slow(GAPT{},GAPARGUMENT) }
    `
  lines = new_lines(
    code.replace("GAP", gap).replace("PARAMETER", parameter).replace("ARGUMENT", argument)
  )

  expect lines.count("context.Context") == 3 and not lines.contains("TODO")
}
