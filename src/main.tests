// These run the real main on a simulated machine, with the real Go side.
import server/scenarios { CommandResult, check_concurrent, read_file, run_command, write_file }

const store: Str = `
  package store

  func Query(text string) {}

  func Load() { Query("a") }

  `

const program: Str = `
  package main

  import "x.io/m/store"

  func main() { store.Load() }

  `

fn with_module(scene: fn()) {
  files = [
    ("m/go.mod", "module x.io/m\n\ngo 1.24\n"),
    ("m/store/store.go", store),
    ("m/main.go", program),
  ]
  scenarios.run(main, autostart: false, files: files.map(x => (x.0, x.1.bytes)), scene)
}

const usual: Str = "m -o out -t store.Query -e m.main"

test "a plan is described, and each stage is written as a patch" with scenarios {
  with_module(() => {
    expect run_command("{usual} --stage-size 1") == CommandResult {
      stdout: `
        Stage 1 of 2
          adds a context to x.io/m/store.Query (store/store.go:3)
          leaves a placeholder in x.io/m/store.Load until stage 2

        Stage 2 of 2
          adds a context to x.io/m/store.Load (store/store.go:5)

        The plan changes 2 signatures in 2 stages. Each stage type-checks.
        A placeholder remains at the entry point x.io/m.main (main.go:5).

        `,
    }

    expect read_file("out/stage-001.patch")?.replace("\n \n", "\n\n") == `
      Stage 1 of 2
        adds a context to x.io/m/store.Query (store/store.go:3)
        leaves a placeholder in x.io/m/store.Load until stage 2

      diff --git a/store/store.go b/store/store.go
      --- a/store/store.go
      +++ b/store/store.go
      @@ -1,5 +1,7 @@
       package store

      -func Query(text string) {}
      +import "context"

      -func Load() { Query("a") }
      +func Query(ctx context.Context, text string) {}
      +
      +func Load() { Query(context.TODO(), "a") }

      `
    expect read_file("out/stage-002.patch") is some(patch)
      and patch.contains("+func main() \{ store.Load(context.TODO()) }")
    expect read_file("m/store/store.go") == store and read_file("m/main.go") == program
  })
}

test "a plan that needs another entry point is refused, and writes nothing" with scenarios {
  with_module(() => {
    expect run_command("m -o out -t store.Query") == CommandResult {
      exit_code: 1,
      stderr: `
        ctxplan: there's no plan, because:
          x.io/m.main (main.go:5) needs a context, but can't take a parameter:
            Go itself calls it
            To allow a placeholder there, pass --entry x.io/m.main

        `,
    }

    expect read_file("out/stage-001.patch") is none
  })
}

test "if a later stage wouldn't compile, no stage is written" with scenarios {
  with_module(() => {
    write_file(
      "m/store/close.go",
      `
        package store
        import "io"
        type DB struct{}
        func (DB) Close() error { Load(); return nil }
        var _ io.Closer = DB{}
        `,
    )
    expect run_command(usual).stderr.contains("it implements io.Closer")
    result = run_command("{usual} --stage-size 1 --ignore-match io.Closer")
    expect result.exit_code == 1 and result.stderr.contains("stage 3 wouldn't compile")
    expect result.stdout == "" and read_file("out/stage-001.patch") is none
  })
}

fn refusal(arguments: Str) -> Text {
  result = run_command(arguments)
  expect result.exit_code == 2 and result.stdout == ""
  result.stderr
}

test "bad input is refused" with scenarios {
  with_module(() => {
    expect refusal("m -o out").contains("give at least one --target")
    expect refusal("{usual} --stage-size 0").contains("--stage-size")
    expect refusal("n -o out -t a.B") == "ctxplan: \"n/go.mod\": no such file or folder\n"
    expect refusal("{usual} -e store.Gone") == "ctxplan: no function is named store.Gone\n"
    expect refusal("{usual} --context time.Time")
      == "ctxplan: context.TODO isn't a func() time.Time\n"

    write_file("m/bad.go", "package main\nvar _ = missing\n")
    expect refusal(usual)
      == "ctxplan: the module doesn't compile as it is:\n  bad.go:2:9: undefined: missing\n"
  })
}

test "earlier patches are never written over or added to" with scenarios {
  with_module(() => {
    expect run_command(usual).exit_code == 0
    first = read_file("out/stage-001.patch")
    expect refusal("{usual} --stage-size 1") == "ctxplan: the folder for the patches isn't empty\n"
    expect read_file("out/stage-001.patch") == first and read_file("out/stage-002.patch") is none
  })
}

test "a file that's already in the folder is left as it is" with scenarios {
  files = [
    ("m/go.mod", "module m\n\ngo 1.22\n"),
    ("m/lib.go", "package m\n\nfunc Query() \{}\n"),
    ("out/stage-001.patch", "earlier\n"),
  ]
  scenarios.run(main, autostart: false, files: files.map(x => (x.0, x.1.bytes)), () => {
    expect refusal("m --out out --target m.Query")
      == "ctxplan: the folder for the patches isn't empty\n"
    expect read_file("out/stage-001.patch") == "earlier\n"
  })
}

test "two runs at once don't mix their patches" with scenarios {
  with_module(() => check_concurrent(usual, "{usual} --stage-size 1"))
}

test "a module that's already threaded gets no patches" with scenarios {
  with_module(() => {
    write_file("m/done.go", "package main\nimport \"context\"\nfunc done(context.Context) \{}\n")
    expect run_command("m -o out -t m.done")
      == CommandResult { stdout: "Nothing has to change, so there are no patches.\n" }
  })
}

// Plans for the module in the folder m, which gets a plain go.mod unless it has one. A run that
// fails mustn't write a patch.
pub fn run_in(files: [(Str, Str)], options: Str) -> CommandResult {
  var all = copy files
  if not files.any(file => file.0 == "m/go.mod") { all.push(("m/go.mod", "module m\n\ngo 1.22\n")) }
  var result = CommandResult {}
  scenarios.run(main, autostart: false, files: all.map(x => (x.0, x.1.bytes)), () => {
    result = run_command("m --out out {options}".trim())
    expect result.exit_code == 0 or read_file("out/stage-001.patch") is none
  })

  result
}

// Plans for a program whose main.go is `code`.
pub fn run_on(
  code: Str,
  options: Str = "",
  others: [(Str, Str)] = [],
  target: Str = "m.Query",
) -> CommandResult {
  var files: List<(Str, Str)> = [("m/main.go", code)]
  files.extend(others)
  run_in(files, "--target {target} {options}")
}

test "an outside interface that has no name can be ignored as it's written" with scenarios {
  code = `
    package main
    import "errors"
    type T struct{ error }
    func Query() {}
    func (T) Unwrap() error { Query(); return errors.ErrUnsupported }
    func main() {}
    `
  option = `--ignore-match 'interface{Unwrap() error}'`
  expect run_on(code).stderr.contains("pass {option})")
  expect run_on(code, option).exit_code == 0
}

test "a test seam changes with its function, and with a test's literal" with scenarios {
  code = `
    package main

    func Query() {}

    func doFetch() { Query() }

    var fetch = doFetch

    func Load() { fetch() }

    func main() { Load() }
    `
  tests = `
    package main

    import "testing"

    func TestLoad(t *testing.T) {
      saved := fetch
      fetch = func() {}
      Load()
      fetch = saved
    }
    `
  stdout = `
    Stage 1 of 3
      adds a context to m.Query (main.go:3)
      leaves a placeholder in m.doFetch until stage 2

    Stage 2 of 3
      together, since they share a function type:
        adds a context to m.doFetch (main.go:5)
        adds a context to m.fetch (main.go:7)
        adds a context to m.TestLoad.func1 (main_test.go:7)
      leaves a placeholder in m.Load until stage 3

    Stage 3 of 3
      adds a context to m.Load (main.go:9)

    The plan changes 5 signatures in 3 stages. Each stage type-checks.
    A placeholder remains at the entry point m.main (main.go:11).
    A placeholder remains at the entry point m.TestLoad (main_test.go:5).

    `
  expect run_on(code, "--entry m.main --entry-tests --stage-size 1", [("m/main_test.go", tests)])
    == CommandResult { stdout }
}

test "a method value changes with the parameter and the field that it's stored in" with scenarios {
  code = `
    package main

    import "context"

    type DB struct{}

    func (DB) Query() {}

    type Server struct{ load func() }

    func New(load func()) *Server { return &Server{load: load} }

    func (s *Server) Handle(ctx context.Context) {
      if s.load != nil {
        s.load()
      }
    }

    func main() { New(DB{}.Query).Handle(context.Background()) }
    `
  stdout = `
    Stage 1 of 1
      together, since they share a function type:
        adds a context to m.DB.Query (main.go:7)
        adds a context to m.Server.load (main.go:9)
        adds a context to m.New.load (main.go:11)

    The plan changes 3 signatures in 1 stage. Each stage type-checks.

    `
  expect run_on(code, target: "m.DB.Query") == CommandResult { stdout }
}

test "a result changes with the parameter that it's passed to" with scenarios {
  code = `
    package main

    import "context"

    func Query() {}

    func Pick() func() { return Query }

    func Retry(f func()) { f() }

    func Load() { Retry(Pick()) }

    func Tidy(ctx context.Context) { Retry(func() {}) }

    func main() {
      Load()
      Tidy(context.Background())
    }
    `
  stdout = `
    Stage 1 of 2
      together, since they share a function type:
        adds a context to m.Query (main.go:5)
        adds a context to m.Pick.result (main.go:7)
        adds a context to m.Retry.f (main.go:9)
        adds a context to m.Tidy.func1 (main.go:13)
      leaves a placeholder in m.Retry until stage 2

    Stage 2 of 2
      adds a context to m.Retry (main.go:9)
      adds a context to m.Load (main.go:11)

    The plan changes 6 signatures in 2 stages. Each stage type-checks.
    A placeholder remains at the entry point m.main (main.go:15).

    `
  expect run_on(code, "--entry m.main --stage-size 2") == CommandResult { stdout }
}

test "a hook that's passed to outside code refuses the plan" with scenarios {
  code = `
    package main

    import "time"

    func Query() {}

    func doFetch() { Query() }

    var fetch = doFetch

    func Load() { fetch() }

    func Later() { time.AfterFunc(time.Second, fetch) }

    func main() {
      Load()
      Later()
    }
    `
  stderr = `
    ctxplan: there's no plan, because:
      m.doFetch (main.go:7) needs a context, but can't take a parameter:
        its hook m.fetch (main.go:9) can't change:
          a function enters or leaves it at main.go:13, in a way that isn't followed
        To allow a placeholder there, pass --entry m.doFetch

    `
  expect run_on(code, "--entry m.main") == CommandResult { exit_code: 1, stderr }
}

test "a named function type changes with all that's stored in a command table" with scenarios {
  code = `
    package main

    func Query() error { return nil }

    type Command func(args []string) error

    func list(args []string) error { return nil }

    func twice(c Command) Command {
      return func(args []string) error {
        c(args)
        return c(args)
      }
    }

    var commands = map[string]Command{
      "list": list,
      "find": func(args []string) error { return Query() },
    }

    func Run(name string) error { return twice(commands[name])(nil) }

    func main() { Run("find") }
    `
  stdout = `
    Stage 1 of 1
      adds a context to m.Query (main.go:3)
      together, since they share a function type:
        adds a context to m.Command (main.go:5)
        adds a context to m.list (main.go:7)
        adds a context to m.twice.func1 (main.go:10)
        adds a context to m.commands.func1 (main.go:18)
      adds a context to m.Run (main.go:21)

    The plan changes 6 signatures in 1 stage. Each stage type-checks.
    A placeholder remains at the entry point m.main (main.go:23).

    `
  expect run_on(code, "--entry m.main") == CommandResult { stdout }
}

test "a field that's a target gives its literal a context of its own" with scenarios {
  code = `
    package main

    import "context"

    func Query() {}

    type Server struct{ load func() }

    func New() *Server { return &Server{load: func() { Query() }} }

    func (s *Server) Handle(ctx context.Context) { s.load() }

    func main() { New().Handle(context.Background()) }
    `
  stdout = `
    Stage 1 of 1
      adds a context to m.Query (main.go:5)
      together, since they share a function type:
        adds a context to m.Server.load (main.go:7)
        adds a context to m.New.func1 (main.go:9)

    The plan changes 3 signatures in 1 stage. Each stage type-checks.

    `
  expect run_on(code, "--target m.Server.load") == CommandResult { stdout }
}

test "a call through a hook that already has a context is followed" with scenarios {
  code = `
    package main

    import "context"

    func Query(ctx context.Context) {}

    var steps []func(context.Context)

    func init() { steps = append(steps, Query) }

    func Load() {
      for _, step := range steps {
        step(context.TODO())
      }
    }

    func main() { Load() }
    `
  stdout = `
    Stage 1 of 1
      adds a context to m.Load (main.go:11)

    The plan changes 1 signature in 1 stage. Each stage type-checks.
    A placeholder remains at the entry point m.main (main.go:17).

    `
  expect run_on(code, "--entry m.main") == CommandResult { stdout }
}

test "an adapter changes with its function type and its interface" with scenarios {
  code = `
    package main

    func Query() {}

    type Job interface{ Run() }

    type JobFunc func()

    func (f JobFunc) Run() { f() }

    func main() {
      var j Job = JobFunc(Query)
      j.Run()
    }
    `
  stdout = `
    Stage 1 of 1
      together, since they share a function type:
        adds a context to m.Query (main.go:3)
        adds a context to m.JobFunc (main.go:7)
      together, since they share an interface or a recursion:
        adds a context to m.Job.Run (main.go:5)
        adds a context to m.JobFunc.Run (main.go:9)

    The plan changes 4 signatures in 1 stage. Each stage type-checks.
    A placeholder remains at the entry point m.main (main.go:11).

    `
  expect run_on(code, "--entry m.main") == CommandResult { stdout }
}

test "a recursion changes in one stage, even if that's larger than was asked for" with scenarios {
  code = `
    package main

    func Query() {}

    func Even(n int) {
      Query()
      Odd(n - 1)
    }

    func Odd(n int) {
      if n > 0 {
        Even(n - 1)
      }
    }

    func main() { Even(2) }
    `
  stdout = `
    Stage 1 of 2
      adds a context to m.Query (main.go:3)
      leaves a placeholder in m.Even until stage 2

    Stage 2 of 2
      together, since they share an interface or a recursion:
        adds a context to m.Even (main.go:5)
        adds a context to m.Odd (main.go:10)

    The plan changes 3 signatures in 2 stages. Each stage type-checks.
    A placeholder remains at the entry point m.main (main.go:16).

    `
  expect run_on(code, "--entry m.main --stage-size 1") == CommandResult { stdout }
}

test "a method that only matches an outside interface is refused, with a way to go on"
    with scenarios {
  code = `
    package main

    import "io"

    var _ io.Reader

    type File struct{}

    func Query() {}

    func (File) Close() error {
      Query()
      return nil
    }

    func main() { File{}.Close() }
    `
  stderr = `
    ctxplan: there's no plan, because:
      m.File.Close (main.go:11) needs a context, but can't take a parameter:
        it implements io.Closer (if that's a coincidence, pass --ignore-match io.Closer)
        To allow a placeholder there, pass --entry m.File.Close

    `
  expect run_on(code, "--entry m.main") == CommandResult { exit_code: 1, stderr }
}

test "a name that could mean two functions is refused" with scenarios {
  code = `
    package store

    func Query() {}
    `
  stderr = `
    ctxplan: store.Query could be any of these:
      m/a/store.Query
      m/b/store.Query

    `
  expect run_in([("m/a/store/s.go", code), ("m/b/store/s.go", code)], "--target store.Query")
    == CommandResult { exit_code: 2, stderr }
}
