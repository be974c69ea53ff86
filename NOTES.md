# Notes

## Rules that must always hold
1. Every stage that I'm offered passes type checking, on top of the stages before it.
2. A function that already receives a context never gets a second one.
3. After the last stage, a placeholder that reaches a target, by a call or a callback that's followed,
   remains only at an entry point that I allowed, or as a default for a nil context.
4. Functions that share an interface or a recursion change in the same stage. So do joined hooks that
   change, and all that's stored in them.
5. Every target ends up with a context, and no signature changes unless a target needs it to. An entry
   point's never does.
6. A stage is no larger than I asked for, unless it's one group that has to change together.
7. My source files and my earlier patches are never written over.
8. If a function's own code shows that the context which the plan passes has ended, I'm told where.
9. A stored function that gains a context gets it from whoever calls it, never from whoever stored it.
10. `--entry-context` never changes which signatures change, or in which stage. Without it, an entry point
    that has no context passes a placeholder, and never a variable.
11. A context that my function's own code shows may be nil is never passed.
12. A call to a function of mine that returns is planned alike, whatever its name.
13. A warning never changes a patch.

## Other rules
These add to what SPEC.md and README.md say.

### Signatures
- A function already receives a context if a parameter has that type or implements it, or its receiver has
  exactly that type. A slice of contexts, or one in a struct's field, doesn't count. If the type is
  `context.Context`, so does a handler, which takes both an `http.ResponseWriter` and an `*http.Request`. A
  request alone doesn't count, since it may be an outgoing one with no context.
- The new parameter comes first. It's named `ctx`, or `ctx2` and so on if the function uses that name. In a
  function type it's only named if the others are.
- A context parameter that has no name, or is hidden where it's needed, is renamed. If an inner block
  declares another context of the same name, that one is passed, unless it may be nil there.
- A signature can't change if the function is `main`, `init`, a test, without a body, linked by name, used
  as a value other than by storing it in a hook, or called as `f(g())` with several results. Nor can a
  method that matches an interface of a package that the module depends on, if that's public or the package
  asks about it at run time, as `errors.Is` does for `Unwrap`. Nor can an interface's method that an outside
  type matches, if the module uses that type, or asserts the interface on a value that could have it, such
  as a `net.Conn`. A value of type `any` doesn't count.
- The plan is then refused until that function is allowed as an entry point. It's never wrapped in a closure,
  which would capture the context of whoever stored it.
- A type is tied to an interface if it has the interface's methods, even if it's never assigned to it, and a
  type parameter matches any type. If one implementation of a method is on the way, they all are, even when
  they all have a context. So a caller that gives any of them a placeholder gains a context.

### Stages and files
- A stage's size counts the functions that gain a context or have their old placeholders replaced, and the
  hooks and literals that get a line. A group also takes in a function that calls one of its members and is
  called by another.
- If nothing has to change, no patch is written, and the exit code is 0. A run that's killed while it saves
  leaves the first few patches, each of them whole.
- A file that gofmt would leave alone stays that way. Any other keeps its layout and its line endings.
- Nested modules, testdata, and names that begin with `.` or `_` are passed over, but not a folder that go.mod
  says to `ignore`. Vendored code never changes. A Go file that's a link, or whose text isn't UTF-8, is refused.
- There's a warning for a generated file that's patched. So there is for a file of another build that has, as
  a whole word and even in a comment, the name of a function that gains a context, of a hook that changes, or
  of a function that has such a hook in its signature.

### Where a context comes from
- A passed context comes from what its expression mentions, from what's assigned anywhere to a local variable
  that it mentions or to a part of one, and so on. A parameter counts as a local variable, and `range` and a
  type switch count as assignments. A function whose placeholder or own context is among those is on the way.
- A call to a function that takes several contexts passes all of them. So a placeholder that's given for any
  of them is threaded, even if only another goes on to the target.
- Passing a context to an outside interface's method, such as `http.Handler.ServeHTTP`, counts as a call to
  each of the module's implementations. That doesn't tie them to each other.
- A callback is a literal, a named function or a method value that has a context parameter. It's still itself
  after a conversion, a type assertion or a copy to another local variable. A helper is taken to pass it any
  context that's among the same call's arguments.
- If a helper only calls its callback, that doesn't put the helper, or its other callers, on the way. It may
  also compare it with nil or have it in local variables, but may not store a literal that has its own context
  and calls it. A helper that does more, such as handing it to a second helper, is judged by the calls through
  its hook. But it's still taken to call it too, if a function enters or leaves that hook in some other way,
  or a call through it passes a context that isn't followed.
- The warning for a context that isn't followed is for a call that gives one to a function on the way, and
  puts nobody on the way. That includes `Query(nil)`, and calls to an entry point that receives a context. Each
  calling function gets one, at its first such call, and a literal with its own context is its own caller.

### Placeholders that were already there
- They're all replaced in a function that's on the way for any reason, unless it's an entry point or one of the
  next two rules keeps them. Those in any other function are left alone.
- One is a default for nil if it only runs when the function's context is nil, or as in
  `c := context.TODO(); if ctx != nil { c = ctx }`. So is `ctx = context.TODO()` under an `if` or a `switch`
  that looks at `ctx`. Anywhere else that becomes `ctx = ctx`, which can then be deleted.
- One is only compared if it's an operand of `==` or `!=`, or a `switch` compares it, or it's put straight
  into a local variable that's only ever compared. The plan never passes that variable. A named result doesn't
  count as one. Nor does the function's own context, or an inner one of its name that holds other values too,
  since the plan may pass those, and rule 3 comes first.
- A context of another type replaces one as `context.Context(c)`, unless it's an argument to a function that
  isn't generic.
- Replacing one that's a statement by itself, or the last use of a dot import, fails the type check.

### Nil
- A context or a request may be nil in each of these cases, until a test or an assignment rules that out.
  There's no option to go on, even for a type of your own whose nil is valid.
  - It's compared with nil, even by a type switch, or it's declared with no value, or given nil, or is a copy
    of a local variable that may be nil.
  - A call by name, not through an interface or a variable, writes `nil` for it, even a converted one. A
    placeholder that's a default for nil rules that out too. The refusal names the first such call, going by
    package and then by file.
  - It came with an error or a bool that's tested anywhere before it's overwritten. That failure reaches along
    every path, even before the test, until the error is found to be nil or the bool to be true. So
    `if err == io.EOF { return }` doesn't rule it out.
- An error is tested by a comparison, a switch, a type assertion, or a call such as `errors.Is` or
  `os.IsNotExist`. Any other condition that mentions it, such as `isMissing(err)` or `code(err) == 404`, only
  shows a failure from the branch where it holds. `Must(err)` isn't a test.

### What runs when
- A call that's deferred or started by `go` stops nothing. A function may return if it defers a call that
  could recover. Code that's only dead after a stub of mine or a `t.Skip` is planned as if that returned.
- A literal runs where it's written, and where it or its variable is called or passed. What it assigns counts
  after it. A deferred literal or call also runs at each exit that follows, but not at `os.Exit` or
  `log.Fatal`. So `defer Query(); <-ctx.Done()` comes after that ending.

### Ended contexts and replaced requests
- The plan still passes such a context, with one warning for each line.
- An ending lasts until the variable is given a context that isn't made from the ended one, or its `Err()` is
  found to be nil. It doesn't count if it can't lead to the call, or if it's inside another literal, unless
  that's deferred or assigns the variable.
- A cancel function takes and returns nothing but errors, or has "cancel" in its name. A copy of it counts
  too, but not a variable that has been given something else.
- A call is given a context as an argument or as its receiver, but not by a value that's taken from it, such
  as `ctx.Value(k)`. A request stands for its context, and `req.WithContext(ctx)` only ends with `ctx`.
- A handler's request is replaced once it's assigned one that isn't made from it or its context, by way of
  local variables, and until it's assigned one that is. A call that's only given a part, such as `req.URL`, or
  a context from `WithoutCancel`, makes another request.

### Entry points
- One that receives a context passes it on, and its callers are left alone. A package's variable can be an
  entry point, under the first name in its declaration.
- With `--entry-context`, a named result counts as a variable, and so do those of a literal that's part of
  the entry point. The placeholders of an earlier plan stay, like any that were there.
- A variable is also passed over, for the one before it or a placeholder, if it's only compared and keeps its
  placeholder. So is one that's traced to a literal that has its own context and a placeholder, since rule 3
  comes first.
- An entry point then loses its "A placeholder remains" line if it's left with none, even one that reaches no
  target. One that's only compared doesn't count. After those lines there's one for each variable that's
  passed, with its first such call, in order of path and position. Two variables of one name get a line each.

### Hooks
- All hooks that have one of the module's named function types are one hook: that type. An alias counts as
  such a type, and so does a named slice, array or map of functions.
- A function goes from one hook to another by assignment, composite literal, call, return, `append`, `range`
  or conversion. Hooks whose types have to match are joined too, such as a parameter of an interface's method
  and of its implementations. Assigning `nil`, or comparing with it, is harmless.
- Joined hooks are to what's stored in them as an interface's method is to its implementations, even if they
  already have a context. Storing a function puts nobody on the way. A recursion through hooks only counts if
  they're on the way.
- A hook that's named as a target or an entry point stands for all that are joined to it, and a field that
  has a named type stands for that type. A name that fits a function means the function.
- Joined hooks also can't change if a function enters or leaves them by a type parameter, `copy`, an assertion
  of their named type, or any interface but one of the module's that has methods. An interface with no name is
  the module's if one of its methods is. Nor can they if they hold an outside function, a method expression,
  an entry point or a function that can't change. Nor if one is an entry point, has an outside type, or is in
  the signature of an entry point or one that can't change. The refusal gives the place that prevents it.
- Once a literal has gained its own context, its calls don't put the function around it on the way. Where it
  names that function's context itself, that stays, and is traced as usual.
- If a literal outside any function needs a context, its hook changes, unless the variable around it is an
  entry point. A hook also changes if its literal would otherwise make it change, by way of the function
  around that literal.
- A stored literal gets one warning. If its joined hooks include a field or a package's variable, that names
  the first of those by place, even if it has a named function type. Any other route ends at the first that it
  reaches, and the warning names the module's own before an outside one. An entry point's variable that the
  literal declares only counts if it's made from a context variable around that literal.
- Each hook that changes gets a line, except a local variable, and so does each literal that gains a context.
  A group in which a hook changes is listed by path and then by position.
- A parameter or a result that has no name goes by `param` or `result`, then `result2` and so on. A
  declaration's literals are numbered in order, first those that have a context and then the others.
- A declaration such as `a, b func()` is split if only one of them changes. They're joined instead if it gives
  them values too, or if the type has another function type in it.
