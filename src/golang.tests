import ./samples { files_of, load, source_of }

fn first_error(sample: Str) -> Text {
  _ = load(sample) catch rejected { return rejected.errors[0] }
  ""
}

const layers: Str = `
  -- a/a.go
  package a
  func A() {}
  -- b/b.go
  package b
  import "x.io/m/a"
  var B = a.A
  -- c/c_test.go
  package c_test
  import "x.io/m/b"
  func c() { b.B() }
  `

test "errors in a module are reported with their places" {
  expect first_error(layers) == ""
  expect first_error("-- a.go\npackage m\nfunc (").starts_with("a.go:2:")
  expect first_error("-- a.go\npackage m\nvar n int = \"\"").starts_with("a.go:2:13: cannot use")
  expect first_error("-- a.go\npackage m\nimport \"os\"").contains("imported and not used")
  expect first_error("-- a.go\npackage m\nimport _ \"y.io/z\"").contains("it isn't in the module")
}

test "a change is checked against packages that only import it indirectly" {
  var module = load(layers)
  expect module.check_with(files_of("-- a/a.go\npackage a\nfunc A(...int) \{}")).is_empty()
  errors = module.check_with(files_of("-- a/a.go\npackage a\nfunc A(int) \{}"))
  expect errors.size == 1 and errors[0].starts_with("c/c_test.go:3:16: not enough arguments")
}

test "a change may not add an import cycle" {
  var module = load(layers)
  expect module.check_with(files_of("-- a/a.go\npackage a\nimport _ \"x.io/m/b\"\nfunc A() \{}"))
    == ["import cycle: x.io/m/a imports x.io/m/b imports x.io/m/a"]
}

test "imports that the go command refuses are refused" {
  expect first_error(layers + "\n-- a/a_test.go\npackage a\nimport _ \"x.io/m/b\"")
    .starts_with("import cycle")

  hidden = "-- a/internal/h/h.go\npackage h\n-- cmd/main.go\npackage main\nfunc main() \{}\n"
  expect first_error(hidden + "-- a/a.go\npackage a\nimport _ \"x.io/m/a/internal/h\"") == ""
  expect first_error(hidden + "-- ab/b.go\npackage b\nimport _ \"x.io/m/a/internal/h\"")
    .contains("it's internal")
  expect first_error(hidden + "-- b/b.go\npackage b\nimport _ \"x.io/m/cmd\"")
    .contains("it's a program")
}

test "two packages' tests may import each other's package, and external tests see test exports" {
  sample = `
    -- a/a.go
    package a
    type T struct{}
    -- a/a_test.go
    package a
    import "x.io/m/b"
    func (T) ForTests() b.T { return b.T{} }
    -- a/x_test.go
    package a_test
    import "x.io/m/a"
    var _ = a.T{}.ForTests()
    -- b/b.go
    package b
    type T struct{}
    -- b/b_test.go
    package b
    import "x.io/m/a"
    var _ a.T
    `
  expect first_error(sample) == ""
}

test "the standard library and vendored packages can be imported" {
  sample = `
    -- a.go
    package m
    import ("net/http"; "y.io/z")
    var _ *http.Client = z.New()
    -- vendor/y.io/z/z.go
    package z
    import "net/http"
    func New() *http.Client { return nil }
    `
  expect first_error(sample) == ""
}

test "files for other builds are left out, unless their tag is given" {
  sample = `
    -- a.go
    package m
    -- a_plan9.go
    package m
    -- c.go
    package m
    import "C"
    -- slow.go
    //go:build slow

    package m
    `
  expect load(sample).left_out() == ["a_plan9.go", "c.go", "slow.go"]
  expect Module.load(source_of(sample), Go.usual_installation(), ["slow"]).left_out()
    == ["a_plan9.go", "c.go"]
}

const context_import = Import { name: "context", path: "context" }

// Tidies a formatted file that has these imports and uses `context`, and returns its imports.
fn after_adding(imports: Str, wanted: Import = context_import) -> Text {
  body = "// A is documented.\nvar A = {wanted.name}.B\n"
  text = "package m\n\n{imports}{body}"
  "{Go.tidy(text, text, [wanted]).trim_prefix("package m\n\n").trim_suffix(body).trim()}"
}

test "an import is added beside those like it" {
  expect after_adding("") == "import \"context\""
  expect after_adding("import \"context\"\n\n") == "import \"context\""
  expect after_adding("import \"bytes\" // why\n\n")
    == "import (\n\t\"bytes\" // why\n\t\"context\"\n)"
  expect after_adding("import (\n\t\"os\"\n\n\t\"x.io/a\"\n)\n\n")
    == "import (\n\t\"context\"\n\t\"os\"\n\n\t\"x.io/a\"\n)"
  expect after_adding("import (\n\t\"x.io/a\"\n)\n\n")
    == "import (\n\t\"context\"\n\n\t\"x.io/a\"\n)"

  alias = Import { name: "scope2", path: "x.io/scope", is_alias: true }
  expect after_adding(each("import \"os\"\n\n", "import (\n\t\"os\"\n)\n\n"), alias)
    == "import (\n\t\"os\"\n\n\tscope2 \"x.io/scope\"\n)"
}

fn tidied(text: Str) -> Text { Go.tidy(text, text, [context_import]) }

test "an import is removed if only a variable of its name is used" {
  body = "func f(context T) \{ context.Do() }\n"
  expect tidied("package m\n\nimport \"context\"\n\n{body}") == "package m\n\n{body}"
  expect tidied("package m\n\nimport (\n\t\"context\" // why\n\t\"os\"\n)\n\n{body}")
    == "package m\n\nimport (\n\t\"os\"\n)\n\n{body}"
  expect tidied(`package m; import ("context"; "os")`) == `package m; import ( "os")`
}

test "a file that isn't formatted keeps its layout and its line endings" {
  expect tidied("package m\r\nvar  A = context.B\r\n")
    == "package m\r\nimport \"context\"\r\n\r\nvar  A = context.B\r\n"
}
