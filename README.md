# ctxplan
Plans how to pass a cancellation parameter down through a Go module, in small stages that each still
compile. SPEC.md has the brief, and NOTES.md the rules.
