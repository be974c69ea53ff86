# Reviews
Each describes the commit that it names. Bugs 1, 2 and 4 of the first have since been mended, as have its
first two gaps, and bugs 1 to 3 of the second.

## 2027-01-07, at e565f0e
I ran about 120 small modules before and after their plans, looking at nil and ended contexts, scopes,
hooks, adapters, generics and imports. I also tried links, vendoring, files cut short, four runs into
one folder, 1,000 packages and 1,000 interfaces (12 s at worst). On copies of about 30 standard packages,
with random targets, all 237 plans applied and still compiled, and none of the runs panicked.

The inputs below are in `package main` of module `m`, with these functions. The options are
`--target m.Slow --entry m.main`, and "with the option" adds `--entry-context`.

    func Slow(ctx context.Context) { fmt.Println(ctx.Err()) }
    func Query() { Slow(context.TODO()) }
    func Begin(ctx context.Context) (context.Context, error) { return nil, io.EOF }

### Bugs, worst first
1. **A context is passed where the function's own code shows that it may be nil, and the patched program
   crashes.** Each of these bodies of `func Handle(ctx context.Context)` runs well before the plan:

       ctx, err := Begin(ctx)
       if errors.Is(err, io.EOF) { Query(); return }
       if err != nil { return }
       Slow(ctx)

       var err error
       for range 2 { if ctx, err = Begin(ctx); err != nil { continue }; Slow(ctx) }
       Query()

       defer func() { Query() }()
       ctx, err := Begin(ctx)
       if err != nil { return }
       Slow(ctx)

   They should be refused, as `if err != nil { Query() }` is, since the context "came with an error that
   then says that it failed" (NOTES.md). Each gets `Query(ctx)`, exit code 0 and no warning, and then
   stops with a nil dereference.

   With the option, `main` should pass over such a variable, but passes it and crashes. I saw that with
   `errors.Is`, with `err == io.EOF`, with `break` in place of `continue`, and with the deferred literal.
   It also happens after `ctx, found := m["a"]; if !found`, in `case nil:` of `switch v := get().(type)`,
   after `ctx := parent` where `parent` was declared with no value, and in `for … { Query(); ctx = nil }`.

2. **A literal that's stored in a field keeps its constructor's context, with no warning.**

       type Job interface{ Run() }
       type JobFunc func()
       func (f JobFunc) Run() { f() }
       type S struct{ job Job }
       func New() *S { return &S{job: JobFunc(func() { Query() })} }
       func Boot(c context.Context) *S { return New() }

   Cancel `Boot`'s context, and then call `s.job.Run()` from a live request. README.md promises a warning
   for a literal that's "stored in a field", and a field of type `func()` gets one. Here there's none, and
   every later request gets `context canceled`. The same goes for `s.pool.New = func() any { Query(); … }`.
   NOTES.md has a narrower rule, about joined hooks, so the two disagree.

   Nor is there a warning for `&S{get: logged(func() { Query() })}`, where `logged` returns
   `func() { f() }`, or for `q := func() { Query() }; return &S{get: func() { q() }}`. For these two the
   README's cure fails as well. With `--target m.S.get` the field gains a context, and `Query` still gets
   the one from whoever stored it.

3. **A vendored module that has a go.mod is left out, so there's no plan.** Take a module whose go.mod says
   `go 1.16` and that imports `example.com/lib`, and run `go mod vendor`. For 1.16 and earlier that also
   copies vendor/example.com/lib/go.mod. Go builds it, and README.md allows a vendor folder, so it should
   get a plan. It exits 2 with "could not import example.com/lib (it isn't in the module, its vendor folder
   or the standard library)". Deleting that go.mod gives a plan.

4. **With the option, a test that stops by `t.FailNow()` or `t.Skip` gets a placeholder.** With
   `--entry-tests`, and a `Make` that returns a context and an error:

       ctx, err := Make()
       if err != nil { t.Log(err); t.FailNow() }    // or t.Skip(err)
       _ = ctx
       Query()

   The test has ruled out the failure, so the ticket calls for `Query(ctx)`. It gets
   `Query(context.TODO())`. In `Handle`, `ctx, err := Begin(ctx); if err != nil { log.Panicf("%v", err) };
   Query()` has the whole plan refused, since the context "may be nil".

5. **A panic, on an unusual module.** This should get a plan, with the compared placeholder left alone. It
   exits 101 with "the last stage left work undone", and writes nothing.

       var h func()
       func Set(x context.Context, o context.Context) {
           ctx := context.TODO()
           if len(os.Args) > 3 { ctx = o }
           if x == ctx { return }
           h = func() { Query() }
           Query()
       }
       func main() { h = Query; Set(context.Background(), context.Background()); h() }

6. **go.mod's block form is misread.** With `module (`, `m` and `)` on three lines, which Go allows,
   `--target m.Query` should be found. It exits 2 with "no function is named m.Query".

### Gaps that could hurt, for the owner to decide
I saw each of these, and none gets a warning. Most are named in README.md or NOTES.md.
- **With the option, ordinary tests get a canceled context.** After `ctx, cancel := …; defer cancel()`,
  both `t.Cleanup(func() { Query() })` and a subtest that calls `t.Parallel()` pass `ctx`, and run after
  it's canceled. So does a cleanup after `ctx := t.Context()`. The ticket is about just such tests.
- **So does shutdown code.** I saw `defer Query(); defer cancel()`, `context.AfterFunc(ctx, func() { Query() })`,
  `if ctx.Err() != nil { Query() }`, `done := ctx.Done(); <-done; Query()`, and a variable whose parent
  has ended. The function's own code shows each ending, so rule 8 promises more than is done.
- **"Declared last" picks a startup timeout.** After `start, cancel := context.WithTimeout(ctx, d)` in
  `main`, all later calls pass `start` and not the signal's `ctx`, so they fail once `d` has passed.
- **A patch can add a data race.** In a loop, `ctx = context.WithValue(ctx, k, i); go func() { Query() }()`
  becomes a read of `ctx` in the goroutine. `go run -race` passes before and fails after. No page named this.
- **`git apply` does nothing in a module that's in a subfolder of its repository.** Run there, it skips
  each file and exits 0 in silence. `patch -p1` is what the README's example uses.
- **A replaced placeholder can outlive the request.** `if s.ctx == nil { s.ctx = context.TODO() }` becomes
  `s.ctx = ctx`, so the first caller's cancellation stops all later callers.
- **A placeholder can still reach a target,** against rule 3. I saw it by a callback sent on a channel, a
  helper that has a context and calls `f(context.TODO())`, a callback that assigns `main`'s variable, and
  `c := s.ctx; if c == nil { c = context.Background() }; Slow(c)`, where the fallback hides the warning.
- **Other changes that compile.** A nil that comes by way of another function, as in `Outer(nil)`, now
  crashes. A template's call to a changed method fails. A type comes to match `interface{ Run(context.Context) }`.
  `d := context.TODO(); if ctx == d {…}; Slow(d)` always takes the branch.

## 2027-01-07, second review, at d453f2a
I looked where the first review didn't. I ran about 75 small modules before and after their plans, with
jumps, misleading names, handlers, context types of my own, odd folders and bad options, and timed large
single files. I also stopped plans partway and planned again, 175 times on copies of real code (x/tools,
pprof, database/sql and others) and 1,690 times on random programs with hooks and literals. Nothing panicked
or hung. Each ended with the whole plan's text, apart from names, split declarations and one unused
placeholder. I didn't retry the first review's bugs, and the code hasn't changed since.

`Slow`, `Query` and the options are as above.

### Bugs, worst first
1. **After a call such as `FatalIf(err)` or `defer entry.Exit()`, which returns, the rules for nil, ended and
   inner contexts all fail in silence.** With `func FatalIf(err error) { if err != nil { log.Fatal(err) } }`,
   take each of these as the body of `func Handle(ctx context.Context)`:

       FatalIf(nil); if ctx != nil { Slow(ctx) }; Query()
       FatalIf(nil); c := context.TODO(); if ctx != nil { c = ctx }; Slow(c)
       FatalIf(nil); <-ctx.Done(); Query()
       { ctx, cancel := context.WithTimeout(ctx, 0); defer cancel(); FatalIf(nil); Slow(ctx); Query() }

   By NOTES.md, the first is refused, the second keeps its default, the third gets a warning (rule 8), and
   the fourth passes the inner `ctx`. That's what happens if the helper is named `Must`. As it is, all four
   get a plan, exit code 0 and no warning:
   - The first gets `Query(ctx)` and the second `c := ctx`, so `Handle(nil)`, which worked, now crashes.
   - The third gets `Query(ctx)`, which prints `context canceled`.
   - The fourth renames the parameter and passes `ctx2`, so `Query` escapes the timeout.

   A method named `Exit` does it too: I saw the first with `defer e.Exit()` and the third with `E{}.Exit()`.
   With the option, `main` loses its warning for `FatalIf(nil); cancel(); Query()`.

2. **A context that's just been found to be nil is passed after `goto` or `fallthrough`, or in a type
   switch.** Each of these bodies works for a nil `ctx` before the plan:

       if ctx == nil { goto done }; Slow(ctx); return; done: Query()
       switch { case ctx == nil: fmt.Println("none"); fallthrough; default: Query() }
       switch ctx.(type) { case nil: Query() }

   They should be refused, since the function's own code shows the nil. For the first two, `main` even
   writes `Handle(nil)`. Each gets `Query(ctx)`, exit code 0 and no warning, and then crashes.

3. **A handler passes an outgoing request's context, so cancellation never arrives.**

       func Handle(w http.ResponseWriter, req *http.Request) {
           req, err := http.NewRequest("GET", "http://backend"+req.URL.Path, nil)
           if err != nil { return }
           Query()
       }

   `Query` should get the incoming request's context, or there should be a warning. It gets
   `Query(req.Context())`, which is `context.Background()` by then. So `Slow` prints `<nil>` for a canceled
   request, with no warning and no placeholder left to find. The same lines in an inner block are planned
   correctly, and print `context canceled`.

4. **A method's name also selects a method of an interface that's written out in one of its type's fields.**

       type S struct{ db interface{ Load(int) } }
       func (s *S) Load() { s.db.Load(1) }
       type D struct{}
       func (D) Load(int) { Query() }
       func main() { s := &S{D{}}; s.Load() }

   `--target m.Slow --entry m.S.Load` should get a plan, as it does once the interface has a name. It
   exits 1 with "m.D.Load needs a context, but shares an interface with m.S.Load, which is an entry point".
   No name picks just the method. As a target, such a name also changes the interface and `D`'s method,
   even if they have nothing to do with it, against rule 5.

5. **A local name can hide a placeholder of your own.** Take `type Scope struct{}`,
   `func root() *Scope { return &Scope{} }`, `func Slow() {}` and `--context '*m.Scope' --placeholder m.root`.
   With `func main() { root := "/srv"; _ = root; Slow() }` there's no plan, since "stage 1 wouldn't compile".
   If the local is itself a `func() *Scope`, the patch calls that in silence, and mine passed nil. It should
   call the placeholder or say that it's hidden. Likewise, if the context's package is named `ctx`, the new
   parameter hides it from a local hook's type: "ctx.Context is not a type". Naming it `ctx2` would compile.

6. **Two modules that Go builds are refused with "the module doesn't compile as it is"** (exit code 2).
   Both pass `go vet ./...`, and should get a plan.
   - One has a vendor folder further down, as in web/vendor/github.com/x/y/y.go, which imports a package
     that isn't there. `./...` leaves that folder out.
   - The other has a/a_test.go in `package a_test`, and also a folder a_test/ that holds `package b`.

7. **A generator is called generated.** A patched file with the line `// Code generated by gen. DO NOT EDIT.`
   inside a raw string gets "main.go is generated, so change its generator too". By Go's rule that line
   only counts above the package clause, so there should be no warning.

### Gaps that could hurt, for the owner to decide
I saw each of these, and none gets a warning. Most follow from a rule in NOTES.md.
- **Work that outlives a request is now canceled.** A handler with `go func() { …; Query() }()` that then
  answers 202 loses that work, though nobody abandoned the request. So does `time.AfterFunc`, and so does a
  literal that a constructor returns, if it's only kept in local variables and parameters.
- **`sync.Once` keeps one caller's cancellation for good.** After `once.Do(func() { err = Load() })` is
  patched, one abandoned request leaves `context canceled` in `err` for all later ones.
- **A struct that embeds a context is taken to be the context.** `func Save(j Job) { Query() }` gets
  `Query(j)`, and `Save(Job{id: 1})` then crashes. A handler that also takes such an `app *App` passes `app`
  and not `r.Context()`, so the request's cancellation never arrives.
- **Of two contexts, the first is passed.** `func Handle(app, req context.Context)` gets `Query(app)`.
- **An unrelated assignment hides the warning for `Slow(s.ctx)`.** With `s.n = Count(ctx)` in the same
  method, and `context.TODO()` in that field, all that's printed is "Nothing has to change".
- **A `net/rpc` method that gains a context is dropped.** `Register` still succeeds, and callers get
  "can't find method".
- **A nil request that's passed through an interface now crashes,** as in `h.ServeHTTP(nil, nil)`.
- **One large file takes minutes.** A client with 6,000 methods that each call the target, in one file of
  54,000 lines, took 452 s for 601 stages, printing nothing meanwhile. Half of it took 59 s. In 60 files it
  took 131 s, and as one stage 3 s. README.md's only figure is 24 s for 450,000 lines.
