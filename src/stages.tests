import ./golang { Kind }
import ./requests { Request }
import ./samples { files_of, load }

fn diffs(sample: Str, request: Request, kind: Kind = Kind {}) -> List<Text> {
  var module = load(sample)
  survey = module.survey(kind, [], with_variables: false)
  plan = Plan(request.unpinned(survey.code), request.goal_in(survey.code), 1)
  carry_out(edit module, files_of(sample), survey.layouts, plan)
    .map(stage => stage.diff.utf8_lossy())
}

const own_kind = Kind { type_name: "*x.io/m/scope.Scope", placeholder: "x.io/m/scope.None" }

test "each diff starts from the stage before it, and a temporary import goes away" {
  sample = `
    -- a.go
    package m
    func slow() {}
    -- b.go
    package m
    func top() { slow() }
    -- scope/scope.go
    package scope
    type Scope struct{}
    -- todo/todo.go
    package todo
    import "x.io/m/scope"
    func Scope() *scope.Scope { return nil }
    `
  kind = Kind { ..own_kind, placeholder: "x.io/m/todo.Scope" }
  stages = diffs(sample, Request { targets: ["m.slow"] }, kind)
  expect stages.size == 2 and stages[0].contains("+func top() \{ slow(todo.Scope()) }")
  expect stages[1].lines() == [
    "diff --git a/b.go b/b.go",
    "--- a/b.go",
    "+++ b/b.go",
    "@@ -1,4 +1,4 @@",
    " package m",
    `-import "x.io/m/todo"`,
    `+import "x.io/m/scope"`,
    " ",
    `-func top() { slow(todo.Scope()) }`,
    `+func top(ctx *scope.Scope) { slow(ctx) }`,
  ]
}

test "a stage that would make an import cycle isn't offered" {
  sample = `
    -- scope/scope.go
    package scope
    import "x.io/m/base"
    type Scope struct{ base.ID }
    func None() *Scope { return nil }
    -- base/base.go
    package base
    type ID int
    func Slow() {}
    `
  expect diffs(sample, Request { targets: ["base.Slow"] }, own_kind) fails DoesNotCompile {
    number: 1,
    errors: ["import cycle: x.io/m/base imports x.io/m/scope imports x.io/m/base"],
  }
}

test "a later stage that breaks a match which the user ignored isn't offered" {
  sample = `
    -- a.go
    package m
    import "io"
    type File struct{}
    func slow() {}
    func (File) Close() error { slow(); return nil }
    var _ io.Closer = File{}
    `
  expect diffs(sample, Request {
    targets: ["m.slow"],
    ignored_matches: ["io.Closer"],
  }) fails DoesNotCompile { number: 2, .. }
}

expect header_name("a/é.go") == "a/é.go"
expect header_name("a/x y\"\n.go") == `"a/x y\042\012.go"`

test "a patch names a file by its own bytes, even if they aren't UTF-8" {
  latin: List<u8> = ['c', 0xe9]
  patch = file_diff("a\n", File { path: system.decode_file_name(latin), text: "b\n" })
  expect patch.starts_with(concat(["diff --git a/", latin, " b/", latin, "\n--- a/", latin, "\n"]))
}
