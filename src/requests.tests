import ./callgraph { Function }

const closer = Pin { reason: :outside_interface, subject: "io.Closer" }

fn example() -> CallGraph {
  CallGraph {
    functions: [
      Function { name: "app/db.Get" },
      Function { name: "app/old/app/db.Get" },
      Function { name: "app/mydb.Get" },
      Function { name: "app/db.Pool.Close", pins: [closer, Pin { reason: :no_body }] },
      Function { name: "app/db.init" },
      Function { name: "app/db.init" },
      Function { name: "app/db.TestGet", pins: [Pin { reason: :test }] },
    ],
  }
}

fn targets(pattern: Str) -> List<Size> { Request { targets: [pattern] }.goal_in(example()).targets }

test "a name may leave off the start of its import path, if that leaves no doubt" {
  expect targets("db.Pool.Close") == [3]
  expect targets("old/app/db.Get") == [1]
  expect targets("app/db.Get") == [0]
  expect targets("db.init") == [4, 5]
  expect targets("db.Get") fails BadName.ambiguous("db.Get", ["app/db.Get", "app/old/app/db.Get"])
  expect targets(each("Get", "b.Get", "")) fails BadName.unknown(_)
}

test "a star selects several functions" {
  expect targets("*.Get") == [0, 1, 2]
  expect targets("db.Pool.*") == [3]
}

test "tests are entry points only if the user says so" {
  request = Request { targets: [], entries: ["mydb.Get"] }
  expect request.goal_in(example()).entries == Set.of([2])
  expect Request { ..request, tests_are_entries: true }.goal_in(example()).entries == Set.of([2, 6])
}

test "only a match with outside code can be ignored" {
  code = Request { targets: [], ignored_matches: ["io.Closer", ""] }.unpinned(example())
  expect code.functions[3].pins == [Pin { reason: :no_body }]
}

test "a star matches no hook, and no literal that has no context" {
  code = CallGraph {
    functions: [
      Function { name: "app.New" },
      Function { name: "app.New.func1", form: :literal },
      Function { name: "app.New.load", form: :other_hook },
      Function { name: "app.fetch", form: :variable },
      Function { name: "app.fetch", form: :named_hook },
    ],
  }

  expect Request { targets: ["app.*"], entries: ["app.*"] }.goal_in(code)
    == Goal { targets: [0], entries: Set.of([0, 3]) }
}

test "a hook is named in full, if no function has that name" {
  code = CallGraph {
    functions: [
      Function { name: "app/db.Get" },
      Function { name: "app/old/db.Get", form: :named_hook, joined: 1 },
      Function { name: "app.fetch", form: :variable },
      Function { name: "app.fetch", form: :named_hook, joined: 1 },
      Function { name: "app.Retry.f", form: :other_hook, joined: 1 },
    ],
  }

  expect Request { targets: ["db.Get", "old/db.Get", "app.fetch"], entries: ["app.fetch"] }.goal_in(
    code
  ) == Goal { targets: [0, 1, 1], entries: Set.of([2, 3]) }
  expect Request { targets: [each("app.Retry.f", "app.fet*")] }.goal_in(code) fails BadName.unknown(
    _
  )
}
