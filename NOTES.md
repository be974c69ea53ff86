# Notes

## Rules that must always hold
1. Every stage that I'm offered passes type checking, on top of the stages before it.
2. A function that already receives a context never gets a second one.
3. After the last stage, a placeholder that reaches a target, by a call or a callback that's followed,
   remains only at an entry point that I allowed, or as a default for a nil context.
4. Functions that share an interface or a recursion change in the same stage. So do joined hooks that
   change, and all that's stored in them.
5. Every target ends up with a context, and no signature changes unless a target needs it to. An entry
   point's never does.
6. A stage is no larger than I asked for, unless it's one group that has to change together.
7. My source files and my earlier patches are never written over.
8. If a function's own code shows that the context which the plan passes has ended, I'm told where.
9. A stored function that gains a context gets it from whoever calls it, never from whoever stored it.
10. `--entry-context` never changes which signatures change, or in which stage. Without it, an entry point
    that has no context passes a placeholder, and never a variable.
11. A context that my function's own code shows may be nil is never passed.
12. A call to a function of mine that returns is planned alike, whatever its name.
13. A warning never changes a patch.

## Other rules
- The last stage leaves none of the plan's placeholders, and none in a function that's on the way to a
  target for any reason, except at an entry point, or where a rule below says that it stays. One in any
  other function is left alone.
- A stage's size counts the functions that gain a context or have their old placeholders replaced, and
  the hooks and literals that get a line, and not the callers that only get a new argument.
- Callees come first, so a group also takes in a function that calls one of its members and is called
  by another.
- If the context type is `context.Context`, a function that takes both an `http.ResponseWriter` and an
  `*http.Request` already receives a context, and passes on `r.Context()`. A request alone doesn't
  count, since it may be an outgoing one with no context.
- A handler's request is replaced once it's assigned one that isn't made from it or its context, by way of
  local variables, and until it's assigned one that is. The plan still passes its context, with one warning
  for each line. A call that's only given a part, such as `req.URL`, or a context from `WithoutCancel`, makes
  another request.
- If a signature can't change, the plan is refused, with the reason, until the user allows that
  function as an entry point. It's never wrapped in a closure, which would capture the context of
  whoever stored it.
- The new parameter comes first. It's named `ctx`, or `ctx2` and so on if the function uses that name.
- A function already receives a context if a parameter has that type or implements it, or its receiver
  has exactly that type. A slice of contexts, or one in a struct's field, doesn't count.
- If a function takes several contexts, a call passes all of them. So a placeholder that's given for
  any of them is threaded, even if only another goes on to the target.
- A context of another type replaces a placeholder as `context.Context(c)`, unless it's an argument to a
  function that isn't generic.
- A context parameter that has no name, or is hidden where it's needed, is renamed. If an inner block
  declares another context of the same name, that one is passed, unless it may be nil there.
- A context or a request may be nil where the function's own code shows it: it's compared with nil, even
  by a type switch, it's declared with no value or given nil, it's a copy of a local variable that may be
  nil, or a failure reaches there. A test rules that out, as in `if ctx == nil { return }`, and so does an
  assignment. If the plan would have to pass a function's own context where it may be nil, the plan is
  refused. There's no option to go on, even for a type of your own whose nil is valid.
- A context may have failed if it came with an error or a bool, of any name, that's tested anywhere before
  it's overwritten. The failure reaches along every path, even before that test, until the error is found
  to be nil or the bool to be true. So `if err == io.EOF { return }` doesn't rule it out.
- An error is tested by a comparison, a switch, a type assertion, or a call such as `errors.Is` or
  `os.IsNotExist`. Any other condition that mentions it, such as `isMissing(err)` or `code(err) == 404`, only
  shows a failure from the branch where it holds. One that's never tested, as with `Must(err)`, shows nothing.
- A call by name, not through an interface or a variable, that writes `nil` for a function's context or
  request shows that it may be nil when the function starts. So does a converted nil. A test, an
  assignment or a placeholder that's a default for nil rules that out. The refusal names the first such
  call, going by package and then by file.
- A call that's deferred or started by `go` stops nothing. A function may return if it defers a call that
  could recover. Code that's only dead after a stub of mine or a `t.Skip` is planned as if that returned.
- A literal runs where it's written, and where it or its variable is called or passed. One that's deferred
  also runs at each exit that follows, but not at `os.Exit` or `log.Fatal`. What it assigns counts after it.
- README.md lists the endings that are seen. One lasts until the variable is given a context that isn't
  made from the ended one, or its `Err()` is found to be nil. It doesn't count if it's inside another
  literal, unless that's deferred or assigns the variable, or if it can't lead to the call. The plan still
  passes the context, with one warning for each line.
- A cancel function takes and returns nothing but errors, or has "cancel" in its name. A copy of it counts
  too, but not a variable that has been given something else. A request stands for its context.
- A call is given a context as an argument or as its receiver, but not by a value that's taken from it, such
  as `ctx.Value(k)`. `req.WithContext(ctx)` only ends with `ctx`.
- A call that's deferred comes after an ending that follows the `defer`, as in `defer Query(); <-ctx.Done()`.
- A closure uses the context of the function around it, unless it receives its own or its hook changes.
  So work that's started with `go` or `defer` is canceled along with its caller.
- A callback is a literal, a named function or a method value that has a context parameter. It's passed
  a context if it's called where it's written or through a local variable, or if a call has both it and
  a context among its arguments. If the helper only calls it, that doesn't put the helper, or the
  helper's other callers, on the way.
- A callback is still itself after a conversion, a type assertion or a copy to another local variable.
- A call to a function that has a context, or to a callback, is judged by the context that it passes.
  That comes from what its expression mentions, from what's assigned anywhere to a local variable that
  it mentions or to a part of one, and so on. A function whose placeholder or own context is among
  those is on the way. Otherwise, as with `context.Background()`, the call puts nobody on the way.
- There's a warning for a call that gives a context to a function on the way, and puts nobody on the
  way, unless `context.Background()` is among what it comes from or the caller is an entry point. Each
  calling function gets one, at its first such call. A literal with its own context is its own caller.
- The callers of an entry point that receives a context get that warning, and so does `Query(nil)`.
- Passing a context to an outside interface's method, such as `http.Handler.ServeHTTP`, counts as a call
  to each of the module's implementations. That doesn't tie them to each other.
- A parameter counts as a local variable, and `range` and a type switch count as assignments.
- A placeholder is a default for nil, and stays, if it only runs when the function's context is nil, or
  as in `c := context.TODO(); if ctx != nil { c = ctx }`. So is `ctx = context.TODO()` under an `if` or a
  `switch` that looks at `ctx`. Anywhere else that becomes `ctx = ctx`, which can then be deleted.
- A placeholder stays if it's an operand of `==` or `!=`, or a `switch` compares it. So does one that's
  put straight into a local variable that's only ever compared, and the plan never passes that variable.
  A named result doesn't count as one. Nor does the function's own context, or an inner one of its name
  that holds other values too, since the plan may pass those, and rule 3 comes first.
- An entry point that receives a context passes it on, and its callers are left alone.
- A type is tied to an interface if it has the interface's methods, even if it's never assigned to it.
  A type parameter matches any type.
- If one implementation of an interface's method is on the way, they all are, even when they all have a
  context. So a caller that gives any of them a placeholder gains a context.
- A method may come to match an interface that it didn't match before, with no warning. A type switch
  that tries `Run(ctx)` before `Run()` then takes its first case.
- There's no warning for a call by reflection. A method that a template calls gains a context, and the
  template then fails when it's run.
- A signature can't change if the function is `main`, `init`, a test, without a body, linked by name,
  used as a value other than by storing it in a hook, or called as `f(g())` with several results. A
  package's variable can be an entry point, under the first name in its declaration.
- Nor can a method that matches an interface of a package that the module depends on, if that's public
  or the package asks about it at run time, as `errors.Is` does for `Unwrap`. Nor can an interface's
  method that an outside type matches, if the module uses that type, or asserts the interface on a value
  that could have it, such as a `net.Conn`. A value of type `any` doesn't count.
- If any stage would fail its type check, no patch is written. If nothing has to change, none is
  written either, and the exit code is 0. Replacing a placeholder fails that check if it's a statement by
  itself, or the last use of a dot import.
- A run that's killed while it saves leaves the first few patches, each of them whole.
- A file that gofmt would leave alone stays that way. Any other keeps its layout and its line endings.
- Nested modules, testdata, and names that begin with `.` or `_` are passed over, but not a folder
  that go.mod says to `ignore`. Vendored code never changes. A Go file that's a link, or whose text isn't
  UTF-8, is refused.
- There's a warning for a generated file that's patched, and for a file of another build in which the
  name of a function that gains a context is a whole word, even in a comment. So is the name of a hook
  that changes, or of a function that has one in its signature.

### Entry points' variables
- With `--entry-context`, wherever the plan would leave a new placeholder in an entry point for good, it
  passes that entry point's variable, from the stage in which the callee changes. Placeholders that were
  already there stay, even those of an earlier plan.
- That's the last declared local variable of exactly the context type whose name means it at the call.
  A named result counts, and so do the variables of a literal that's part of the entry point. If there's
  none, the call gets a placeholder.
- A variable is passed over, for the one before it or a placeholder, where it may be nil, or if it's only
  compared and keeps its placeholder. So is one that's traced to a literal that has its own context and a
  placeholder, since rule 3 comes first.
- The warnings for a context that has ended, and for a stored literal, cover such a variable too. One that
  the literal declares only gets the second if it's made from a context variable around that literal.
- An entry point loses its "A placeholder remains" line if it's left with none, even one that reaches no
  target. One that's only compared doesn't count.
- After those lines there's one for each variable that's passed, with its first such call, in order of
  path and position. Two variables of one name get a line each.

### Hooks
- A hook is a variable, field, parameter or result in the module that holds a function, or slices, arrays
  or maps of them. All that have one of the module's named function types are one hook: that type. An
  alias counts as such a type, and so does a named slice, array or map of functions.
- Hooks are joined where a function goes from one to another, by assignment, composite literal, call,
  return, `append`, `range` or conversion. So are those whose types have to match, such as a parameter of
  an interface's method and of its implementations. Assigning `nil`, or comparing with it, is harmless.
- Joined hooks are to what's stored in them as an interface's method is to its implementations, even if
  they already have a context. Storing a function puts nobody on the way. A recursion through hooks only
  counts if they're on the way.
- A helper only calls its callback if it otherwise just compares it with nil, or has it in local
  variables, and doesn't store a literal that has its own context and calls it. A helper that does more,
  such as handing it to a second helper, is judged by the calls through its hook. But it's still taken to
  call it too, if a function enters or leaves that hook in some other way, or a call through it passes a
  context that isn't followed.
- A package's variable, a field or a named type that's a hook can be a target or an entry point, which
  stands for all that are joined to it. `*` matches none, and a name that fits a function means that.
- A literal gains its own context if its hook changes, and its calls then don't put the function around
  it on the way. Where it names that function's context itself, that stays, and is traced as usual.
- If a literal outside any function needs a context, its hook changes, unless the variable around it is an
  entry point. A hook also changes if its literal would otherwise make it change, by way of the function
  around that literal.
- If the plan passes the surrounding context inside a literal whose joined hooks include a field or a
  package's variable, there's one warning for that literal. It names the first of those by place, even
  if that has a named function type. As a target, such a field stands for its type.
- So there is for a literal that reaches a field or a package's variable by another of the routes in README.md.
  A route ends at the first that it reaches, and the warning names the module's own before an outside one.
- A named function type that's put in one of the module's interfaces that has methods doesn't leave its
  hook. That's an interface that the module names, or one with no name that has a method of the module's.
  A pointer to such a type does leave it, and so does asserting the type.
- Joined hooks can't change if a function enters or leaves them in any other way, such as by outside
  code, a channel, any other interface, a pointer, a type parameter or `copy`. Nor if they hold an outside
  function, a method expression, an entry point or a function that can't change. Nor if one is an entry
  point, has an outside type, or is in the signature of an entry point or one that can't change. If they
  have to change, the refusal gives the place that prevents it.
- Each hook that changes gets a line, except a local variable, and so does each literal that gains a
  context. A group in which a hook changes is listed by path and then by position.
- A parameter or a result that has no name goes by `param` or `result`, then `result2` and so on. A
  declaration's literals are numbered in order, first those that have a context and then the others.
- A function type's new parameter comes first, and is named only if the others are.
- A declaration such as `a, b func()` is split if only one of them changes. They're joined instead if it
  gives them values too, or if the type has another function type in it.
