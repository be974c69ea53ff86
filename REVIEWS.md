# Reviews

## 2027-01-07, at e565f0e
I ran about 120 small modules before and after their plans, looking at nil and ended contexts, scopes,
hooks, adapters, generics and imports. I also tried links, vendoring, files cut short, four runs into
one folder, 1,000 packages and 1,000 interfaces (12 s at worst). On copies of about 30 standard packages,
with random targets, all 237 plans applied and still compiled, and none of the runs panicked.

The inputs below are in `package main` of module `m`, with these functions. The options are
`--target m.Slow --entry m.main`, and "with the option" adds `--entry-context`.

    func Slow(ctx context.Context) { fmt.Println(ctx.Err()) }
    func Query() { Slow(context.TODO()) }
    func Begin(ctx context.Context) (context.Context, error) { return nil, io.EOF }

### Bugs, worst first
1. **A context is passed where the function's own code shows that it may be nil, and the patched program
   crashes.** Each of these bodies of `func Handle(ctx context.Context)` runs well before the plan:

       ctx, err := Begin(ctx)
       if errors.Is(err, io.EOF) { Query(); return }
       if err != nil { return }
       Slow(ctx)

       var err error
       for range 2 { if ctx, err = Begin(ctx); err != nil { continue }; Slow(ctx) }
       Query()

       defer func() { Query() }()
       ctx, err := Begin(ctx)
       if err != nil { return }
       Slow(ctx)

   They should be refused, as `if err != nil { Query() }` is, since the context "came with an error that
   then says that it failed" (NOTES.md). Each gets `Query(ctx)`, exit code 0 and no warning, and then
   stops with a nil dereference.

   With the option, `main` should pass over such a variable, but passes it and crashes. I saw that with
   `errors.Is`, with `err == io.EOF`, with `break` in place of `continue`, and with the deferred literal.
   It also happens after `ctx, found := m["a"]; if !found`, in `case nil:` of `switch v := get().(type)`,
   after `ctx := parent` where `parent` was declared with no value, and in `for … { Query(); ctx = nil }`.

2. **A literal that's stored in a field keeps its constructor's context, with no warning.**

       type Job interface{ Run() }
       type JobFunc func()
       func (f JobFunc) Run() { f() }
       type S struct{ job Job }
       func New() *S { return &S{job: JobFunc(func() { Query() })} }
       func Boot(c context.Context) *S { return New() }

   Cancel `Boot`'s context, and then call `s.job.Run()` from a live request. README.md promises a warning
   for a literal that's "stored in a field", and a field of type `func()` gets one. Here there's none, and
   every later request gets `context canceled`. The same goes for `s.pool.New = func() any { Query(); … }`.
   NOTES.md has a narrower rule, about joined hooks, so the two disagree.

   Nor is there a warning for `&S{get: logged(func() { Query() })}`, where `logged` returns
   `func() { f() }`, or for `q := func() { Query() }; return &S{get: func() { q() }}`. For these two the
   README's cure fails as well. With `--target m.S.get` the field gains a context, and `Query` still gets
   the one from whoever stored it.

3. **A vendored module that has a go.mod is left out, so there's no plan.** Take a module whose go.mod says
   `go 1.16` and that imports `example.com/lib`, and run `go mod vendor`. For 1.16 and earlier that also
   copies vendor/example.com/lib/go.mod. Go builds it, and README.md allows a vendor folder, so it should
   get a plan. It exits 2 with "could not import example.com/lib (it isn't in the module, its vendor folder
   or the standard library)". Deleting that go.mod gives a plan.

4. **With the option, a test that stops by `t.FailNow()` or `t.Skip` gets a placeholder.** With
   `--entry-tests`, and a `Make` that returns a context and an error:

       ctx, err := Make()
       if err != nil { t.Log(err); t.FailNow() }    // or t.Skip(err)
       _ = ctx
       Query()

   The test has ruled out the failure, so the ticket calls for `Query(ctx)`. It gets
   `Query(context.TODO())`. In `Handle`, `ctx, err := Begin(ctx); if err != nil { log.Panicf("%v", err) };
   Query()` has the whole plan refused, since the context "may be nil".

5. **A panic, on an unusual module.** This should get a plan, with the compared placeholder left alone. It
   exits 101 with "the last stage left work undone", and writes nothing.

       var h func()
       func Set(x context.Context, o context.Context) {
           ctx := context.TODO()
           if len(os.Args) > 3 { ctx = o }
           if x == ctx { return }
           h = func() { Query() }
           Query()
       }
       func main() { h = Query; Set(context.Background(), context.Background()); h() }

6. **go.mod's block form is misread.** With `module (`, `m` and `)` on three lines, which Go allows,
   `--target m.Query` should be found. It exits 2 with "no function is named m.Query".

### Gaps that could hurt, for the owner to decide
I saw each of these, and none gets a warning. Most are named in README.md or NOTES.md.
- **With the option, ordinary tests get a canceled context.** After `ctx, cancel := …; defer cancel()`,
  both `t.Cleanup(func() { Query() })` and a subtest that calls `t.Parallel()` pass `ctx`, and run after
  it's canceled. So does a cleanup after `ctx := t.Context()`. The ticket is about just such tests.
- **So does shutdown code.** I saw `defer Query(); defer cancel()`, `context.AfterFunc(ctx, func() { Query() })`,
  `if ctx.Err() != nil { Query() }`, `done := ctx.Done(); <-done; Query()`, and a variable whose parent
  has ended. The function's own code shows each ending, so rule 8 promises more than is done.
- **"Declared last" picks a startup timeout.** After `start, cancel := context.WithTimeout(ctx, d)` in
  `main`, all later calls pass `start` and not the signal's `ctx`, so they fail once `d` has passed.
- **A patch can add a data race.** In a loop, `ctx = context.WithValue(ctx, k, i); go func() { Query() }()`
  becomes a read of `ctx` in the goroutine. `go run -race` passes before and fails after. No page named this.
- **`git apply` does nothing in a module that's in a subfolder of its repository.** Run there, it skips
  each file and exits 0 in silence. `patch -p1` is what the README's example uses.
- **A replaced placeholder can outlive the request.** `if s.ctx == nil { s.ctx = context.TODO() }` becomes
  `s.ctx = ctx`, so the first caller's cancellation stops all later callers.
- **A placeholder can still reach a target,** against rule 3. I saw it by a callback sent on a channel, a
  helper that has a context and calls `f(context.TODO())`, a callback that assigns `main`'s variable, and
  `c := s.ctx; if c == nil { c = context.Background() }; Slow(c)`, where the fallback hides the warning.
- **Other changes that compile.** A nil that comes by way of another function, as in `Outer(nil)`, now
  crashes. A template's call to a changed method fails. A type comes to match `interface{ Run(context.Context) }`.
  `d := context.TODO(); if ctx == d {…}; Slow(d)` always takes the branch.
