// Functions that call each other change in one stage.
import server/scenarios { CommandResult }
import ../main { run_on }
import ../offers { offer_for }
import ../requests { Request }

test "a recursion changes in one stage, even if that's larger than was asked for" with scenarios {
  code = `
    package main

    func Query() {}

    func Even(n int) {
      Query()
      Odd(n - 1)
    }

    func Odd(n int) {
      if n > 0 {
        Even(n - 1)
      }
    }

    func main() { Even(2) }
    `
  stdout = `
    Stage 1 of 2
      adds a context to m.Query (main.go:3)
      leaves a placeholder in m.Even until stage 2

    Stage 2 of 2
      together, since they share an interface or a recursion:
        adds a context to m.Even (main.go:5)
        adds a context to m.Odd (main.go:10)

    The plan changes 3 signatures in 2 stages. Each stage type-checks.
    A placeholder remains at the entry point m.main (main.go:16).

    `
  expect run_on(code, "--entry m.main --stage-size 1") == CommandResult { stdout }
}

test "a recursion by way of a callback changes in one stage" {
  sample = `
    -- a.go
    package m
    import "context"
    func slow() {}
    func retry(c context.Context, try func(context.Context)) { try(c) }
    func walk() { retry(context.TODO(), func(context.Context) { visit() }) }
    func visit() { slow(); walk() }
    `
  expect offer_for(sample, Request { targets: ["m.slow"] }, 1).patches.size == 2
}
