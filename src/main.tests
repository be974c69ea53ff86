// These run the real main on a simulated machine, with the real Go side. They're about the command
// itself. The tests of each rule are in src/rules, and many use `run_in` or `run_on` from here.
import server/scenarios { CommandResult, check_concurrent, read_file, run_command, write_file }

// Plans for the module in the folder m, which gets a plain go.mod unless it has one. A run that
// fails mustn't write a patch.
pub fn run_in(files: [(Str, Str)], options: Str) -> CommandResult {
  var all = copy files
  if not files.any(file => file.0 == "m/go.mod") { all.push(("m/go.mod", "module m\n\ngo 1.22\n")) }
  var result = CommandResult {}
  scenarios.run(main, autostart: false, files: all.map(x => (x.0, x.1.bytes)), () => {
    result = run_command("m --out out {options}".trim())
    expect result.exit_code == 0 or read_file("out/stage-001.patch") is none
  })

  result
}

// Plans for a program whose main.go is `code`.
pub fn run_on(
  code: Str,
  options: Str = "",
  others: [(Str, Str)] = [],
  target: Str = "m.Query",
) -> CommandResult {
  var files: List<(Str, Str)> = [("m/main.go", code)]
  files.extend(others)
  run_in(files, "--target {target} {options}")
}

const store: Str = `
  package store

  func Query(text string) {}

  func Load() { Query("a") }

  `

const program: Str = `
  package main

  import "x.io/m/store"

  func main() { store.Load() }

  `

fn with_module(scene: fn()) {
  files = [
    ("m/go.mod", "module x.io/m\n\ngo 1.24\n"),
    ("m/store/store.go", store),
    ("m/main.go", program),
  ]
  scenarios.run(main, autostart: false, files: files.map(x => (x.0, x.1.bytes)), scene)
}

const usual: Str = "m -o out -t store.Query -e m.main"

test "a plan is described, and each stage is written as a patch" with scenarios {
  with_module(() => {
    expect run_command("{usual} --stage-size 1") == CommandResult {
      stdout: `
        Stage 1 of 2
          adds a context to x.io/m/store.Query (store/store.go:3)
          leaves a placeholder in x.io/m/store.Load until stage 2

        Stage 2 of 2
          adds a context to x.io/m/store.Load (store/store.go:5)

        The plan changes 2 signatures in 2 stages. Each stage type-checks.
        A placeholder remains at the entry point x.io/m.main (main.go:5).

        `,
    }

    expect read_file("out/stage-001.patch")?.replace("\n \n", "\n\n") == `
      Stage 1 of 2
        adds a context to x.io/m/store.Query (store/store.go:3)
        leaves a placeholder in x.io/m/store.Load until stage 2

      diff --git a/store/store.go b/store/store.go
      --- a/store/store.go
      +++ b/store/store.go
      @@ -1,5 +1,7 @@
       package store

      -func Query(text string) {}
      +import "context"

      -func Load() { Query("a") }
      +func Query(ctx context.Context, text string) {}
      +
      +func Load() { Query(context.TODO(), "a") }

      `
    expect read_file("out/stage-002.patch") is some(patch)
      and patch.contains("+func main() \{ store.Load(context.TODO()) }")
    expect read_file("m/store/store.go") == store and read_file("m/main.go") == program
  })
}

test "a plan that needs another entry point is refused, and writes nothing" with scenarios {
  with_module(() => {
    expect run_command("m -o out -t store.Query") == CommandResult {
      exit_code: 1,
      stderr: `
        ctxplan: there's no plan, because:
          x.io/m.main (main.go:5) needs a context, but can't take a parameter:
            Go itself calls it
            To allow a placeholder there, pass --entry x.io/m.main

        `,
    }

    expect read_file("out/stage-001.patch") is none
  })
}

test "if a later stage wouldn't compile, no stage is written" with scenarios {
  with_module(() => {
    write_file(
      "m/store/close.go",
      `
        package store
        import "io"
        type DB struct{}
        func (DB) Close() error { Load(); return nil }
        var _ io.Closer = DB{}
        `,
    )
    expect run_command(usual).stderr.contains("it implements io.Closer")
    result = run_command("{usual} --stage-size 1 --ignore-match io.Closer")
    expect result.exit_code == 1 and result.stderr.contains("stage 3 wouldn't compile")
    expect result.stdout == "" and read_file("out/stage-001.patch") is none
  })
}

fn refusal(arguments: Str) -> Text {
  result = run_command(arguments)
  expect result.exit_code == 2 and result.stdout == ""
  result.stderr
}

test "bad input is refused" with scenarios {
  with_module(() => {
    expect refusal("m -o out").contains("give at least one --target")
    expect refusal("{usual} --stage-size 0").contains("--stage-size")
    expect refusal("n -o out -t a.B") == "ctxplan: \"n/go.mod\": no such file or folder\n"
    expect refusal("{usual} -e store.Gone") == "ctxplan: no function is named store.Gone\n"
    expect refusal("{usual} --context time.Time")
      == "ctxplan: context.TODO isn't a func() time.Time\n"

    write_file("m/bad.go", "package main\nvar _ = missing\n")
    expect refusal(usual)
      == "ctxplan: the module doesn't compile as it is:\n  bad.go:2:9: undefined: missing\n"
  })
}

test "a name that could mean two functions is refused" with scenarios {
  code = `
    package store

    func Query() {}
    `
  stderr = `
    ctxplan: store.Query could be any of these:
      m/a/store.Query
      m/b/store.Query

    `
  expect run_in([("m/a/store/s.go", code), ("m/b/store/s.go", code)], "--target store.Query")
    == CommandResult { exit_code: 2, stderr }
}

test "earlier patches are never written over or added to" with scenarios {
  with_module(() => {
    expect run_command(usual).exit_code == 0
    first = read_file("out/stage-001.patch")
    expect refusal("{usual} --stage-size 1") == "ctxplan: the folder for the patches isn't empty\n"
    expect read_file("out/stage-001.patch") == first and read_file("out/stage-002.patch") is none
  })
}

test "a file that's already in the folder is left as it is" with scenarios {
  files = [
    ("m/go.mod", "module m\n\ngo 1.22\n"),
    ("m/lib.go", "package m\n\nfunc Query() \{}\n"),
    ("out/stage-001.patch", "earlier\n"),
  ]
  scenarios.run(main, autostart: false, files: files.map(x => (x.0, x.1.bytes)), () => {
    expect refusal("m --out out --target m.Query")
      == "ctxplan: the folder for the patches isn't empty\n"
    expect read_file("out/stage-001.patch") == "earlier\n"
  })
}

test "two runs at once don't mix their patches" with scenarios {
  with_module(() => check_concurrent(usual, "{usual} --stage-size 1"))
}

test "a module that's already threaded gets no patches" with scenarios {
  with_module(() => {
    write_file("m/done.go", "package main\nimport \"context\"\nfunc done(context.Context) \{}\n")
    expect run_command("m -o out -t m.done")
      == CommandResult { stdout: "Nothing has to change, so there are no patches.\n" }
  })
}
