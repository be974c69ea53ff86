# Notes

## Open questions
- **Which placeholders must be gone after the last stage?** Those that the plan wrote, and those that
  were already in a function on the way to a target. One that has nothing to do with the targets is
  left alone.
- **Does an HTTP handler "already receive a context"?** Here it does. If the context type is
  `context.Context`, a function that takes both an `http.ResponseWriter` and an `*http.Request` passes
  on `r.Context()`. A request alone doesn't count, since it may be an outgoing one with no context.
- **What if a signature can't change,** as with `main` or a function that's used as a value? The plan
  is refused, with the reason, until the user allows that function as an entry point. It's never
  wrapped in a closure, which would capture the context of whoever stored it.

## Rules that must always hold
1. Every stage that I'm offered passes type checking, on top of the stages before it.
2. A function that already receives a context never gets a second one.
3. After the last stage, placeholders on the way to my targets remain only at the entry points that I
   allowed.
4. Functions that share an interface or a recursion change in the same stage.
5. Every target ends up with a context, and no signature changes unless a target needs it to. An entry
   point's never does.
6. A stage is no larger than I asked for, unless it's one group that has to change together.
7. My source files and my earlier patches are never written over.
