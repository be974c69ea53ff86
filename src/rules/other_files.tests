// What becomes of generated files, and of those that belong to another build.
// src/warnings.tests tries the search for names in more detail.
import server/scenarios { CommandResult }
import ../main { run_in, run_on }
import ../offers { offer_for }
import ../requests { Request }

test "a file that a build tag selects is patched" with scenarios {
  code = `
    package m

    func Query() {}
    `
  extra = `
    //go:build extra

    package m

    func Load() { Query() }
    `
  stdout = `
    Stage 1 of 1
      adds a context to m.Query (lib.go:3)
      adds a context to m.Load (extra.go:5)

    The plan changes 2 signatures in 1 stage. Each stage type-checks.

    `
  expect run_in([("m/lib.go", code), ("m/extra.go", extra)], "--target m.Query --tag extra")
    == CommandResult { stdout }
}

test "there's a warning for a generated file that's patched" with scenarios {
  code = `
    // Code generated by gen. DO NOT EDIT.

    package m

    func Query() {}
    `
  stdout = `
    Stage 1 of 1
      adds a context to m.Query (lib.go:5)

    The plan changes 1 signature in 1 stage. Each stage type-checks.

    `
  stderr = `
    ctxplan: warning: lib.go is generated, so change its generator too

    `
  expect run_in([("m/lib.go", code)], "--target m.Query") == CommandResult { stdout, stderr }
}

test "there's a warning for another build that uses a changed function as a value" with scenarios {
  code = `
    package main

    func Query() {}

    func main() { Query() }
    `
  hook = `
    //go:build integration

    package main

    var hook func() = Query
    `
  other = `
    //go:build integration

    package main

    var QueryCount, lastQuery int
    `
  stdout = `
    Stage 1 of 1
      adds a context to m.Query (main.go:3)

    The plan changes 1 signature in 1 stage. Each stage type-checks.
    A placeholder remains at the entry point m.main (main.go:5).

    `
  stderr = `
    ctxplan: warning: hook.go may use Query, but isn't in this build, so it's not patched or checked

    `
  expect run_on(code, "--entry m.main", [("m/hook.go", hook), ("m/other.go", other)])
    == CommandResult { stdout, stderr }
}

test "another build's file gets a warning for a hook's name, or a function's that takes one" {
  (word, count) = each(("hook", 1), ("task", 1), ("Retry", 1), ("f", 0), ("func1", 0), ("store", 0))
  sample = `
    -- a.go
    package m
    type Task func()
    var hook, task = slow, Task(slow)
    func slow() {}
    func Retry(f func()) {}
    func store() { Retry(hook); hook = func() {} }
    -- a_plan9.go
    package m // WORD
    `.replace("WORD", word)
  request = Request { targets: ["m.slow"] }
  expect offer_for(sample, request).warnings.size == count
}
