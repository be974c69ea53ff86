# ctxplan
A slow operation in a Go program can only stop when its request is abandoned if a `context.Context` has been
passed down to it. That can mean changing hundreds of functions. ctxplan works out which ones, and writes
the change as a series of small patches, so that you can review and land them one at a time. Your module
still compiles after each of them. The program never edits the module itself.

You name the *targets*, which are the slow functions, and the *entry points*, such as `main`, which have to
keep their signatures. Each patch is one *stage*. Callees change first, and functions that share an interface
or a recursion change together. A caller whose turn hasn't come passes a *placeholder*, `context.TODO()`,
which a later stage replaces. An entry point may keep its placeholder for good.

## Running it
You need Stet, and Go 1.24 or later. This builds the program, along with out/ctxplan.foreign, which has to
stay beside it:

    stet release -o out/ctxplan

In examples/shop, a slow query goes on after its request has been abandoned. These commands mend a copy of it:

    mkdir -p tmp && cp -R examples/shop tmp/shop
    out/ctxplan tmp/shop --out tmp/patches --target store.query \
      --entry shop.main --entry-tests --stage-size 3
    for stage in tmp/patches/*; do patch -p1 -d tmp/shop < "$stage"; done
    (cd tmp/shop && go run .)

The second command writes two patches, and prints what they do. Each patch begins with its own stage's lines.

    Stage 1 of 2
      together, since they share an interface or a recursion:
        adds a context to example.com/shop/store.Store.Children (store/store.go:10)
        adds a context to example.com/shop/store.Database.Children (store/store.go:16)
        adds a context to example.com/shop/store.Memory.Children (store/store.go:31)
      leaves a placeholder in example.com/shop/catalog.Size until stage 2

    Stage 2 of 2
      together, since they share an interface or a recursion:
        adds a context to example.com/shop/catalog.Size (catalog/catalog.go:7)
        adds a context to example.com/shop/catalog.total (catalog/catalog.go:16)
      adds a context to example.com/shop.summary (main.go:14)

    The plan changes 6 signatures in 2 stages. Each stage type-checks.
    A placeholder remains at the entry point example.com/shop.main (main.go:26).
    A placeholder remains at the entry point example.com/shop/catalog_test.TestSize (catalog/catalog_test.go:10).

The last command shows that the query now stops. Before the patches, both of its lines ended in `1 category`.

    at startup: 1 category
    abandoned request: context canceled

On your own module, read any warnings that it prints, and run your tests after each patch. A patch that
compiles can still change what your program does, as [the last section](#known-faults-and-limits) shows.

### Options
A *hook* is something that holds a function, such as the variable in `var fetch = doFetch`.

| Option | Meaning |
|-|-|
| `--target NAME` | A function, method or hook that needs a context. |
| `--entry NAME` | One that keeps its signature, and may keep a placeholder. |
| `--entry-tests` | Every test, benchmark, fuzz test and example is an entry point. |
| `--entry-context` | An entry point passes its own context variable, where it has one. The plan names each that's passed. |
| `--out FOLDER` | Where the patches go. It has to be empty or new. |
| `--stage-size N` | How many functions and hooks a stage may change, unless they're one group. The default is 10. |
| `--context TYPE`, `--placeholder FUNC` | Your own type, such as `'*example.com/app/scope.Scope'`, and a function with no parameters that returns one. |
| `--ignore-match TYPE` | An outside type, such as `io.Closer`, whose methods match yours only by chance. |
| `--tag TAG` | A build tag. |

A NAME is `package.Func` or `package.Type.Method`, with as much of the import path as it takes to be
clear. A package goes by the end of that path, as in `shop/v2.Load`, even if it's a main package. A
hook is `package.Var`, `package.Type.Field` or `package.Type`. `*` matches anything but a hook, and the
options that name things can be repeated. If the code moves on while you're landing the stages, run the
same command with a new folder, and it carries on from the placeholders that it finds.

The exit code is 1 if there's no plan, 2 for bad input and 3 if the output couldn't be written. A
refusal names each function that's in the way, and why.

The module may import only itself, its vendor folder and the standard library. That's read from
`$GOROOT`, or else from where Go is usually installed, and mustn't be newer than the Go that built
this program. One build is planned: this system's, with its tests and without cgo. Calls by reflection,
and from other modules, aren't seen.

## What's proved, and what's tested
In short, it's proved that a plan adds just the parameters that are needed by the calls that were found, with
callees first, and that no patch is saved unless every stage has passed the type checker. Finding those calls,
writing the patches' text, and whether the patched program still behaves as it did are only tested.

The Go code (go/ and src/golang.go) reads your module and finds its calls, interfaces, hooks and contexts.
The plan is made from those findings, in Stet. The proofs take the findings, the choice of hooks to follow
and the type checker's verdicts as given, and those about the plan stop before it's turned into text. So
they say nothing of a call or a recursion that wasn't found, such as one by way of outside code. **Nothing
proves that a context that's passed isn't nil, or hasn't ended.** The proofs also rely on the claims of
Stet's `graph.reachable`, and don't show that a run ends.

Below, a function is *on the way* if it's a target or a context has to pass through it to reach one, or if
it shares an interface or a hook with such a function. A literal that gains a context counts as a function.

**Proved,** for any plan that's made:
- It never adds a context to a function that has one, or to an entry point.
- At every stage, a call has a new argument just if its callee has a new parameter. An interface's method
  gains one in the same stage as its implementations, and a hook that the plan lists does so in the same
  stage as the functions that are stored in it.
- Every target ends with a context. After the last stage, only entry points pass a placeholder that the
  plan wrote.
- If a placeholder of yours is traced to a call of a function on the way, a stage replaces it, unless it's
  in an entry point or is passed to one.
- If a call gives a function on the way a context that isn't followed, its caller is listed for a warning,
  at that line or an earlier one. That excepts entry points, and any context that may come from
  `context.Background()`, even just as a fallback. Printing the warning, and that no other caller gets
  one, are only tested.
- Nothing changes needlessly. Each function that gains a context, or has its placeholders replaced, would
  have to in any plan that keeps the rules (`are_sound` in src/roles.stet). Code that no call, context,
  interface or hook connects to a target is left alone.
- Every change has a stage. No function on the way changes before another that it calls or gives a context
  to. Functions that share a recursion change in the same stage.
- A stage changes no more functions than you asked for, unless they all have to change together, to keep
  to that order and keep interfaces and hooks whole. Callers that only get a new argument don't count. No
  stage is empty, or ends while the next group would fit.
- `--entry-context` leaves the plan's changes and stages as they are. That the option doesn't affect the
  findings is only tested.
- Only with that option, and only in an entry point that has no context, does a call's new argument come
  from a variable. It's the one that was found for the call, from the stage in which the callee changes, or
  a placeholder if none was found. Finding the right variable is only tested.
- Such an entry point keeps the placeholders that you wrote. If it's left with one of the plan's, it's
  listed for an "A placeholder remains" line.

**Also proved:**
- If a plan is refused because a signature can't change, then no plan could keep those rules. That doesn't
  cover the other refusals, for a context that may be nil or a stage that wouldn't compile.
- No patch is saved until the type checker has been run for every stage, and has found no error. No
  file is replaced or removed.

**Checked on every run,** with a panic if it fails:
- In the final text, surveyed afresh, every function on the way to a target has a context and no
  placeholder, unless it's an entry point. No other function has gained one. A placeholder that's a
  default for nil, or is only compared, doesn't count. This is the survey that the plan was made from, so
  it can catch a wrong edit, but not a route that the survey misses.

**Only tested:**
- That a cancellation really arrives. test/cancellation.py, which needs Python 3.9 or later, draws 300
  chains of calls from many kinds of signature, method, interface, variable, callback and hook. It
  builds and runs them with Go before the plan, after each stage and after a second plan from halfway,
  cancels each request, and looks at the context that the target got. Work that chose its own context has
  to keep running. It only tries the routes in its tables, and only with `context.Context`.
- Finding and joining hooks, and which of them can't change.
- The warning for a stored literal. Many ways to wrap one are tried with each other, and with each way to
  store it.
- Which hooks change. Generated programs are compared with a model that tries every choice. Where the
  functions around several stored literals lead back to each other's hooks, the plan is still whole, but
  may change a hook that another choice would have spared.
- That a patched program still does what it did. A stage that compiles may not, so run your tests after
  each one. The last section lists the known ways in which it may not. test/behavior.py runs programs that
  pass nil for a context, test for that, compare it, assert an outside interface or link by name. Each must
  work as before, or be refused.
- The warnings for a context that has ended. test/endings.py draws 1,500 functions and 500 entry points,
  and runs them along their paths once they're patched. Just the lines that passed an ended context must
  have a warning.
- Where a context may be nil. test/nils.py draws 1,500 functions that fail, test, copy and jump, and runs
  them along their paths. Just the lines that had a nil must be refused, or have their variable passed over.
- The warnings for a replaced request, by test/handlers.py, which does the same with 600 handlers.
- Which calls return, and that their names don't matter.
- Which variable an entry point passes, and the lines that say so. test/entries.py draws 1,000 entry points
  and runs them after each stage, with and without `--entry-context`. Each call must pass the context that
  a model of Go's scopes gives, and the stages must be described alike.
- Which signatures can't change, and the warnings for files of other builds.
- All of the Go code, including finding calls, callbacks, contexts and interfaces, tracing where a
  call's context comes from, and choosing which packages to check again after a stage. Generated
  programs try the tracing, and must end with exactly a model's text.
- Turning the options into targets, entry points and a size, and the wording of a refusal.
- Turning the plan into text, and that the patches hold the text that was checked. The patches of
  generated modules must change just the signatures that are needed, in whole groups that fit. Scripts
  apply patches with `patch` and `git apply`, and run `go vet` after each stage of the example.

## The finer rules
### Which contexts are followed
A call that already passes a context is judged by where that context comes from, through the function's
local variables. So `Query(ctx)` after `ctx, cancel := context.WithTimeout(context.TODO(), d)` is
threaded, and `Query(context.Background())` is left alone. A callback counts too, if it's called where
it's written or through a local variable, or handed to a helper with a context, as in
`Retry(context.TODO(), Query)`.

A context that travels another way isn't followed, so a placeholder there may remain. That includes by a
field, a map, a slice, a channel, a result, a package's variable or a pointer to a variable, or as another
type, such as `any`. Nor is a callback that travels by a channel, a pointer or outside code, or a
placeholder that a helper passes to its callback in place of the context that it was handed.
There's a warning for a call whose context isn't followed, as in `Query(s.ctx)`, even if there are no
patches. There's none for a callback that isn't followed, since the call to it isn't seen.

### Stored functions
A *hook* is a variable, field, parameter, result or named type in your module that holds a function, or a
slice, array or map of them. Hooks are joined where a function goes from one to another. If a function in
them needs a context, they all gain one together, with all that's stored in them, and each call through them
passes its own caller's. If a function enters or leaves them another way, as by outside code, a channel,
`any` or a pointer, the plan is refused. A named function type may be put in one of the module's interfaces
that has methods, as an adapter is.

A literal uses the context of the function around it, unless it receives its own or its hook changes. So work
that's started with `go` or `defer` is canceled along with its caller. If the literal is stored in a field
or a package's variable, even an outside one such as `pool.New`, there's a warning, since it may run much
later. It's followed through hooks, local variables, interfaces, slices and maps, in and out of your own
functions, and into a literal that uses it. Outside code is taken to wrap it if it returns a function, or the
same interface, as `sync.OnceFunc` and `http.StripPrefix` do. Make the field a target to give the literal
that's directly in it its caller's context. One that's wrapped keeps its context and its warning, so mend it
by hand. **These routes aren't seen:** a channel, `copy`, reflection, a map's key, outside code that keeps the
literal itself, such as `time.AfterFunc` or `sync.Map`, and a write to a field by another name, as in
`p := &s.f; *p = f` or `jobs := s.jobs; jobs[k] = job`.

### A context that may be nil
A placeholder that's only compared, or is only a default for a nil context, stays. If a function's own
code, or a call such as `Handle(w, nil)`, shows that its context may be nil where it would be passed, the
plan is refused until you've ruled that out. That includes wherever a failure can reach, after
`ctx, err := Begin(ctx)` or `ctx, found := m[k]`. An error that's never tested shows nothing. Any
bool that comes with a context and is tested counts as `found` does, whatever its name.

A guard that stops is as good as one that returns, as in `if ctx == nil { log.Fatal("none") }`. These stop:
`panic`, `os.Exit`, `syscall.Exit`, `runtime.Goexit`, the `Fatal`, `Panic`, `FailNow` and `Skip` calls of log
and testing, and a function of yours that has no path to a return. **Any other call is taken to return,**
whatever its name, such as one through a variable, through your own interface or to vendored code. So a
vendored logger's `Fatal` rules nothing out, and you may get a needless refusal, warning or placeholder
until you put a `return` after it.

### A context that has ended, or has been replaced
If a function's own code shows that its context has ended where the plan passes it, there's a warning.
That call would stop at once, so look at it. These endings are seen:
- After the `cancel()` or the group's `Wait` that was returned with the context.
- After `<-ctx.Done()`, even by way of a variable, as in `done := ctx.Done(); <-done`.
- Where `ctx.Err()` or `context.Cause(ctx)` has been found not to be nil.
- In the literal of `context.AfterFunc(ctx, …)`.
- Where a deferred cancel has already run: in an earlier `defer`, a `t.Cleanup` literal, or a subtest after
  `t.Parallel()`. `t.Cleanup(cancel)` has run by an earlier cleanup, and `t.Context()` has ended in any.
- Where the context was made from one that has ended in any of these ways. It's made from another if it's
  the result of any call that's given that one, except `context.WithoutCancel`. So a helper of yours that
  detaches a context gets a needless warning.

A nil or an ended context that shows only in some other way, such as in a helper or through a pointer,
isn't seen.

A handler passes `req.Context()`. There's a warning where it may have replaced its request by then, as
with `req, err := http.NewRequest(…)`, since cancellation wouldn't arrive. There's none if the new request
comes from a call that's given the old one or its context, as with `req.WithContext(ctx)`.

### Entry points
An entry point passes a placeholder for good. With `--entry-context` it passes its own variable instead,
such as the one from `signal.NotifyContext`. That's the last declared local variable of exactly the context
type that can be named at the call, and that its code doesn't show may be nil. If there's none it still
gets a placeholder, and those that you wrote stay. The warnings above cover that variable too. But passing
it puts nobody on the way, so if a callback assigns it, a placeholder in that callback's callers may remain.

NOTES.md has the remaining details of all of these rules.

## Known faults and limits
**A patch may compile and still do harm.** None of these gets a warning:
- Work that outlives a request is now canceled with it. That includes a handler's `go func() { Query() }()`,
  a literal that's given to `time.AfterFunc`, and one that's returned and only kept in local variables.
- `sync.Once` keeps one caller's cancellation for good. After `once.Do(func() { err = Load() })` is patched,
  one abandoned request can leave `context canceled` in `err` for all later ones.
- A struct that embeds a context is taken to be the context. `func Save(j Job)` passes `j`, which crashes if
  it was made without one. A handler that also takes such a struct passes that, and not `r.Context()`.
- With `--entry-context`, a startup timeout that's declared last is passed to all later calls, in place of
  the context that it was made from. They fail once it has run out.
- In a module that's in a subfolder of its repository, `git apply` skips every file and reports success.
  Use `patch -p1`, or run `git apply --directory=SUBFOLDER` from the top.
- A goroutine may now read a context variable while other code assigns it, which is a data race.
- `if s.ctx == nil { s.ctx = context.TODO() }` becomes `s.ctx = ctx`, so the first caller's cancellation
  stops all later callers.
- A function that takes two contexts passes the first.
- A nil that comes by way of another function or an interface, as in `h.ServeHTTP(nil, nil)`, now crashes.
- A method that's called by reflection gains a context all the same. A template's call to it then fails, and
  `net/rpc` drops it.
- A method may come to match another interface. A type switch that tries `Run(ctx)` before `Run()` then
  takes its first case.
- A placeholder that's both compared and passed on is replaced, so after `d := context.TODO()`, `ctx == d`
  becomes always true.

**Other limits:**
- A bool that comes with a context and is true on failure is read the wrong way round. So the plan may be
  refused where the context is good, and may pass it where it's nil.
- A placeholder can still reach a target with no warning. That happens by a callback that isn't followed, by
  a helper that calls `f(context.TODO())` though it has a context, or by a callback that assigns an entry
  point's variable. The warning for `Query(s.ctx)` is also hidden by a fallback to `context.Background()`, or
  by an unrelated assignment such as `s.n = Count(ctx)`.
- Where an inner `ctx := context.Background()` is passed, callers may still gain a parameter, though their
  context never reaches the target.
- A module of 450,000 lines took 24 s for 294 stages, on four cores, but one large file can take minutes. With
  6,000 methods that each call the target, it took 452 s for 601 stages, and 3 s as one stage. One function
  with 300 contexts that literals use took 7 s. Nothing is printed meanwhile.

**Faults:**
- A vendored module that has its own go.mod, as `go mod vendor` leaves for Go 1.16 and earlier, isn't found.
  Delete that go.mod to get a plan.
- Two kinds of module that Go builds are said not to compile. One has a vendor folder further down, which
  imports a package that isn't there. The other has both `package a_test` in a/ and a folder a_test/.
- The block form `module ( … )` in go.mod is misread, so a name that includes the module's path isn't found.
- A run can panic with "the last stage left work undone", and write nothing. That was seen where a function
  compares a variable named `ctx` that holds a placeholder or another context, and stores a literal in a hook
  that changes.
- A name such as `m.S.Load` also selects the method `Load` of an interface that's written out in one of `S`'s
  fields. That can refuse a plan or change needless signatures. Give the interface a name.
- A local name can hide a placeholder function of your own. Then a stage doesn't compile or, if the local is
  a function of the same type, the patch calls that instead. Likewise, the new parameter can hide a context
  package that's named `ctx`.
- A file is called generated even if its "Code generated" line is further down, such as in a raw string.
