// Which variable the Go side finds for each call in real code.
import ./golang { Kind }
import ./samples { load }

// For each call to `slow` in some code, its variable, or - if it has none.
fn variables_in(code: Str) -> Text {
  sample = `
    -- a.go
    package m
    import ("context"; "os")
    type C = context.Context
    type Wider interface{ C; More() }
    type Named C
    var global, yes = context.Background(), os.Args == nil
    func slow(...any) C { return global }
    func load() (C, error) { return global, nil }

    `
  var module = load(sample + code)
  survey = module.survey(Kind {}, [], with_variables: true)
  expect survey.code == module.survey(Kind {}, [], with_variables: false).code
  survey.layouts[0].sites
    .filter(site => site.callee is some(id) and survey.code.functions[id].short_name() == "slow")
    .map(site => site.variable?.name else "-")
    .join(" ")
}

test "a call's variable is the last declared whose name means it there" {
  (body, names) = each(
    (`slow(); a := global; slow(a); b, c := a, a; slow(b, c); a = b; slow()`, "- a c c"),
    (`a := slow(); var b, c = slow(a), slow(); slow(b, c)`, "- a a c"),
    (`a := global; { a := slow(a); slow(a) }; { b := a; _ = b }; slow()`, "a a a"),
    (`a, b := global, global; _ = b; { slow(a); b := 1; slow(b) }; slow()`, "b a b"),
    (`a := global; _ = a; func(a int) { slow() }(1); { type a int; slow() }`, "- -"),
    (`a := global; go func() { slow(a); b := a; defer slow(b) }(); slow()`, "a b a"),
    (`if a := slow(); slow(a) == nil { slow() } else { slow() }; slow()`, "- a a a -"),
    (`for _, a := range []C{slow()} { slow(a) }`, "- a"),
    (
      `switch a := slow().(type) { case C: slow(a); case Wider: slow(); default: slow() }`,
      "- a - a",
    ),
    (`select { case a := <-map[C]chan C{}[slow()]: slow(a); default: slow() }`, "- a -"),
    (`var _ C = global; var _ func(a C); slow()`, "-"),
  )
  expect variables_in("func f() \{ {body} }") == names
}

test "it has to have exactly the context type, and be in a function that has no context" {
  code = each(
    `func f(w Wider) { a := global; slow(a) }`,
    `func f() { a := global; func(C) { slow(a) }(a) }`,
    `func f(all ...C) { a, b, c, d := Wider(nil), Named(global), any(global), &global; slow(a, b, c, d) }`,
    `func f[T C](all []T) { a := all[0]; slow(a) }`,
  )
  expect variables_in(code) == "-"
}

test "a named result counts, and so does a variable in an initializer's literal" {
  expect variables_in(`func f() (a C) { slow(); a = global; slow(); return }`) == "- a"
  expect variables_in(`var v = func() (a C) { slow(); b := global; return slow(b) }()`) == "- b"
}

test "a variable is passed over where it may be nil" {
  (body, names) = each(
    (`var b C; slow(); b = a; slow(b)`, "a b"),
    (`var b C; if yes { b = a }; slow(b)`, "a"),
    (`var b C; if yes { b = a } else { b = global }; slow(b)`, "b"),
    (`b, err := load(); if err != nil { slow(); os.Exit(1) }; slow(b)`, "a b"),
    (`b := global; slow(); if b == nil { slow(); return }; slow()`, "a a b"),
    (`b := a; slow(); if b == nil { slow(); return }; slow()`, "- - b"),
    (`a = nil; slow()`, "-"),
    (`drop := func() { a = nil }; reset := func() { drop() }; slow(); reset(); slow()`, "a -"),
    (`if yes { goto end }; return; end: slow()`, "a"),
    (`var b C; if yes { goto end }; b = a; return; end: slow(b)`, "a"),
    (`defer os.Exit(0); var b C; slow(b)`, "a"),
    (`defer os.Exit(0); func() (b C) { return slow() }()`, "a"),
    (`defer os.Exit(0); b := a; slow(b)`, "b"),
  )
  expect variables_in("func f() \{ a := global; _ = a; {body} }") == names
}

test "a failure counts wherever it leads, but only if its own error is tested" {
  (body, names) = each(
    (`slow(b, err)`, "b"),
    (`slow(b, err); _, err = load(); if err != nil { slow() }`, "b b"),
    (`slow(b); if err != nil { return }; slow()`, "a b"),
    (`if err == os.ErrExist { return }; slow(b)`, "a"),
    (`if _, is := err.(*os.PathError); is { slow(b) }`, "a"),
    (`if os.NewSyscallError("", err) != nil { slow(); return }; slow(b)`, "a b"),
    (`var failed func(error) bool; if failed(err) { slow(); return }; slow(b)`, "a b"),
    (`err = os.NewSyscallError("", err); if err != nil { slow(); return }; slow(b)`, "a b"),
    (
      `if err != nil { return }; defer func() { if err != nil { slow(b) } }(); _, err = load()`,
      "b",
    ),
    (`defer func() { slow(b) }(); if b, err = load(); err != nil { os.Exit(1) }`, "b"),
    (`defer func() { slow(b) }(); if b, err = load(); err != nil { panic(1) }`, "a"),
    (`defer func() { slow(b, err) }(); defer func() { slow(); b = nil }()`, "a b"),
    (`f := func() { slow(b) }; if b, err = load(); err != nil { context.AfterFunc(a, f) }`, "a"),
    (`var s struct{ err error }; if b, s.err = load(); s.err != nil { slow(b, err) }`, "a"),
    (`switch c := any(b).(C).(type) { case nil: slow(c, err); default: slow() }`, "b c"),
  )
  expect variables_in("func f() \{ a := global; _ = a; b, err := load(); {body} }") == names
}

test "code that's only dead after a stub is planned as if the stub returned" {
  code = `func stub() { panic(1) }; func f() { stub(); var a C; slow(); a = global; slow(a) }`
  expect variables_in(code) == "- a"
}

test "so is one that's only compared, or has a placeholder that isn't its function's" {
  (body, names) = each(
    (`b := context.TODO(); slow(a == b)`, "a"),
    (`b := context.TODO(); slow(a == b, b)`, "b"),
    (`b := func(C) C { return context.TODO() }(a); slow(b)`, "a"),
    (`b := func(c C) C { return c }(a); slow(b)`, "b"),
  )
  expect variables_in("func f() \{ a := global; {body} }") == names
}
