// An interface's method changes with its implementations, unless outside code is involved.
import server/scenarios { CommandResult }
import ../main { run_on }
import ../offers { final_line, offer_for }
import ../requests { Request }

test "constraints, promoted methods and a package's own tests are threaded" {
  sample = `
    -- a.go
    package m
    type G[T any] struct{}
    func (G[T]) Slow(T) {}
    func Use[T any, S interface{ Slow(T) }](s S, t T) { s.Slow(t) }
    -- a_test.go
    package m
    import "testing"
    type fake struct{ G[int] }
    func (G[T]) extra(t T) { Use(G[T]{}, t) }
    func TestA(t *testing.T) { fake{}.extra(1); (*fake).Slow(&fake{}, 2) }
    `
  patches = offer_for(sample, Request { targets: ["m.G.Slow"], tests_are_entries: true }, 1).patches
  expect final_line(patches, "func Use")
    == `func Use[T any, S interface{ Slow(context.Context, T) }](ctx context.Context, s S, t T) { s.Slow(ctx, t) }`
  expect final_line(patches, "func TestA")
    == `func TestA(t *testing.T) { fake{}.extra(context.TODO(), 1); (*fake).Slow(&fake{}, context.TODO(), 2) }`
}

test "a method may come to match an interface that has nothing to do with the targets" {
  sample = `
    -- a.go
    package m
    import "context"
    type Job struct{}
    func (Job) Run() {}
    type Service interface{ Run(context.Context) }
    func start(s Service) { s.Run(context.TODO()) }
    `
  expect offer_for(sample, Request { targets: ["m.Job.Run"] }).patches.size == 1
}

test "a method that only matches an outside interface is refused, with a way to go on"
    with scenarios {
  code = `
    package main

    import "io"

    var _ io.Reader

    type File struct{}

    func Query() {}

    func (File) Close() error {
      Query()
      return nil
    }

    func main() { File{}.Close() }
    `
  stderr = `
    ctxplan: there's no plan, because:
      m.File.Close (main.go:11) needs a context, but can't take a parameter:
        it implements io.Closer (if that's a coincidence, pass --ignore-match io.Closer)
        To allow a placeholder there, pass --entry m.File.Close

    `
  expect run_on(code, "--entry m.main") == CommandResult { exit_code: 1, stderr }
}

test "an outside interface that has no name can be ignored as it's written" with scenarios {
  code = `
    package main
    import "errors"
    type T struct{ error }
    func Query() {}
    func (T) Unwrap() error { Query(); return errors.ErrUnsupported }
    func main() {}
    `
  option = `--ignore-match 'interface{Unwrap() error}'`
  expect run_on(code).stderr.contains("pass {option})")
  expect run_on(code, option).exit_code == 0
}
