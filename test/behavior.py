#!/usr/bin/env python3
"""Runs programs before a plan and after each stage, to see that they still do what they did.

A stage that compiles can still break a program. Each trial is a file with a function try#, which is
given a canceled context and notes what happens. The notes may only change in one way: a target that
ran may now have stopped. A trial that can't be patched safely has to be refused, and no other may be.
"""
import os
import re
from pathlib import Path
from typing import NamedTuple

from modules import run, write


class Trial(NamedTuple):
    code: str  # each # becomes the trial's number
    outside: str = ""  # its part of a vendored package
    is_refused: bool = False
    must_stop: bool = False  # whether the cancellation has to arrive in the end


MAIN = """package main
import ("context"; "fmt"; "net/http")
type Job struct{ context.Context }
var trials = map[int]func(context.Context){}
var yes = true
func isNil(v any) bool { return v == nil }
func note(v any) { fmt.Print(" ", v) }
func request(c context.Context) *http.Request { return new(http.Request).WithContext(c) }
func slow() { slowWith(context.TODO()) }
func slowWith(c context.Context) { if c.Err() == nil { note("ran") } else { note("stopped") } }
func main() {
	canceled, cancel := context.WithCancel(context.Background())
	cancel()
	for number, try := range trials {
		func() {
			defer fmt.Println()
			defer func() { if recover() != nil { note("panicked") } }()
			fmt.Print(number)
			try(canceled)
		}()
	}
}
"""


class Carrier(NamedTuple):
    """How a function receives its context as v."""

    parameters: str
    type: str
    wrap: str  # makes one from the context @
    unwrap: str  # gets the context from @
    before: str = ""  # its other arguments


CARRIERS = [
    Carrier("v context.Context", "context.Context", "@", "@"),
    Carrier("v *Job", "*Job", "&Job{@}", "@"),
    Carrier("w http.ResponseWriter, v *http.Request", "*http.Request", "request(@)", "@.Context()", "nil, "),
]

# Each way to reach a target, and whether it has a placeholder of its own.
USES = {
    "slow()": False,
    "slowWith(context.TODO())": True,
    "func() { defer slowWith(context.WithoutCancel(context.TODO())); slow() }()": False,
}

# Bodies that cope with a nil v, by what it is when they reach USE. same# fails if it's given nil.
GUARDS = {
    "never nil": [
        "if v == nil { return }; USE",
        "if nil == (v) || !yes { note(1); return }; USE",
        "if v != nil { USE }",
        "if !(v == nil) && yes { go func() {}(); func() { USE }() }",
        "if v == nil { note(1) } else if yes { USE }",
        "if v == nil { v = DEFAULT }; USE",
        "if v != nil { note(1) } else { v = DEFAULT }; USE",
        "if v == nil { F#(BEFORE DEFAULT); return }; USE",
        "defer func() { recover() }(); if v == nil { panic(1) }; USE",
        "for range 2 { if v == nil { continue }; USE }",
        "switch { case v == nil: v = DEFAULT }; USE",
        "switch v { default: USE; case nil: }",
        "_ = v != nil && func() bool { USE; return true }()",
        "u := v; if u == nil { return }; USE",
        "v, err := same#(v); if err != nil { return }; USE",
        "if v == nil { return }; if v, err := same#(nil); err != nil { USE } else { _ = v }",
        "if v, err := same#(v); err == nil { USE; _ = v }",
    ],
    "nil": [
        "if v == nil { USE }",
        "if v != nil { return }; USE",
        "if v != nil && yes || v != nil { note(1) } else { USE }",
        "switch { case v != nil: default: USE }",
        "switch v { case nil: for range 2 { USE } }",
        "u := v; if u == nil { USE }",
    ],
    "either": [
        "USE; if v == nil { return }",
        "if v != nil { note(1) }; USE",
        "if v == nil || yes { USE }",
        "if v == nil && !yes { return }; USE",
        "if v == nil { func() { return }() }; USE",
        "switch { case v == nil: break; default: }; USE",
        "isNil := v == nil; note(isNil); USE",
        "v, err := same#(v); if err != nil { USE }",
        "v, ok := map[bool]TYPE{true: v}[v != nil]; if !ok { USE }",
    ],
}

# These choose the context c, with a placeholder in case v is nil.
DEFAULTS = [
    "c := context.TODO(); if v != nil { c = OWN }",
    "var c context.Context; if v == nil { c = context.TODO() } else { c = OWN }",
    "var c context.Context; if v != nil { c = OWN }; if c == nil { c = context.TODO() }",
]


def nil_trials():
    for carrier in CARRIERS:

        def trial(body, argument, **expected):
            code = f"""
                func same#(v TYPE) (TYPE, error) {{ if v == nil {{ return nil, io.EOF }}; return v, nil }}
                func F#({carrier.parameters}) {{ {body} }}
                func try#(c context.Context) {{ F#(BEFORE {argument}) }}"""
            code = code.replace("DEFAULT", carrier.wrap.replace("@", "context.TODO()"))
            code = code.replace("OWN", carrier.unwrap.replace("@", "v"))
            return Trial(code.replace("TYPE", carrier.type).replace("BEFORE", carrier.before), **expected)

        live = carrier.wrap.replace("@", "c")
        for state, guards in GUARDS.items():
            for guard in guards:
                for use, has_placeholder in USES.items():
                    body = guard.replace("USE", use)
                    is_refused = state == "either" or state == "nil" and not has_placeholder
                    if "Request" in carrier.type and guard.startswith("if v, err := same#(v)"):
                        # The outer request is the one that's passed, and only the helper tests that.
                        yield trial(body, "nil", is_refused=True)
                        yield trial(body, "*new(TYPE)")
                    else:
                        yield trial(body, "nil", is_refused=is_refused)
                    yield trial(body, live, is_refused=is_refused, must_stop="WithoutCancel" not in use)
        for default in DEFAULTS:
            yield trial(f"{default}; slowWith(c)", "nil")
            yield trial(f"{default}; slowWith(c)", live, must_stop=True)


# Ways to declare a function, and to call it by name.
METHOD = "type T# struct{}\nfunc (T#) m(PARAMS) { BODY }\n"
NAMED_CALLS = [
    ("func F#(PARAMS) { BODY }", "F#(ARGS)"),
    ("func F#(PARAMS) { BODY }", "func() { defer (F#)(ARGS) }()"),
    ("func F#(n int, PARAMS, rest ...any) { BODY }", "F#(1, ARGS, 2)"),
    ("func F#[A any](PARAMS) { BODY }", "F#[int](ARGS)"),
    (METHOD, "T#{}.m(ARGS)"),
    (METHOD, "(*T#).m(&T#{}, ARGS)"),
    (METHOD + "type U# struct{ T# }", "U#{}.m(ARGS)"),
    ("type T#[A any] struct{}\nfunc (T#[A]) m(PARAMS) { BODY }", "T#[int]{}.m(ARGS)"),
]


def caller_trials():
    """Nothing but the call shows that v may be nil."""
    for carrier in CARRIERS:
        live = carrier.wrap.replace("@", "c")
        for declaration, call in NAMED_CALLS:

            def trial(body, argument, **expected):
                code = declaration.replace("PARAMS", carrier.parameters).replace("BODY", body)
                caller = call.replace("ARGS", carrier.before + argument)
                return Trial(f"{code}\nfunc try#(c context.Context) {{ {caller} }}", **expected)

            yield trial("slow()", "nil", is_refused=True)
            yield trial("slowWith(context.TODO())", f"({carrier.type})((nil))", is_refused=True)
            yield trial("slow()", live, must_stop=True)
            yield trial(f"v = {carrier.wrap.replace('@', 'context.Background()')}; slow()", "nil")
            yield trial("slowWith(context.Background())", "nil")


# A placeholder that's assigned to v is only a default if the code has asked about v.
OVERWRITES = ["SET", "if yes { SET }", "for range 2 { SET }", "func() { SET }()", "switch { case yes: SET }"]
ASKED = [
    "if isNil(v) { SET }",
    "if missing := isNil(v); missing { if yes { SET } }",
    "if !isNil(v) { note(1) } else { SET }",
    "switch { case isNil(v): SET }",
    "switch isNil(v) { case true: SET }",
    "switch v.(type) { case nil: SET }",
]


def assignment_trials():
    def trial(body, argument, **expected):
        code = f"func F#(v context.Context) {{ {body} }}\nfunc try#(c context.Context) {{ F#({argument}) }}"
        return Trial(code, **expected)

    for assignment in ["v = context.TODO()", "_, v = 1, (context.TODO())"]:
        for use in ["slow()", "slowWith(v)"]:
            for overwrite in OVERWRITES:
                body = f"{overwrite.replace('SET', assignment)}; {use}"
                yield trial(body, "c", must_stop=True)
                yield trial(f"{{ v := context.Background(); {body}; _ = v }}", "c", must_stop=True)
            for asked in ASKED:
                body = f"{asked.replace('SET', assignment)}; {use}"
                yield trial(body, "nil")
                yield trial(body, "c", must_stop=True)


COMPARISONS = [
    "note(v == context.TODO())",
    "note((context.TODO()) != v)",
    "if v == context.Background() || v == context.TODO() { v = context.Background() }",
    "switch v { case context.Background(), context.TODO(): note(1); default: note(2) }",
    "switch context.TODO() { case v: note(1) }",
    # This one is passed, though a comparison is around it.
    "note(func() bool { slowWith(context.TODO()); return true }() == yes)",
]


# Ways to put a placeholder straight into the variable todo, before USE.
STORES = [
    "todo := context.TODO(); USE",
    "var todo context.Context = (context.TODO()); USE",
    "var todo any; todo = context.TODO(); USE",
    "_, todo := 1, context.TODO(); func() { USE }()",
    "if todo := context.TODO(); yes { USE }",
    "todo := context.Background(); func() { (todo) = context.TODO() }(); USE",
    "func(todo any) { todo = context.TODO(); USE }(nil)",
]

# Here a variable is compared, but the target mustn't be left with its placeholder.
ALSO_PASSED = [
    "todo := context.TODO(); note(todo == nil); slowWith(todo)",
    "todo := context.TODO(); p := &todo; note(todo == nil); slowWith(*p)",
    "slowWith(func() (r context.Context) { r = context.TODO(); note(r == nil); return }())",
    "v = context.TODO(); note(v == context.Background())",
    "func(u any) { v := context.TODO(); note(u == v); slow() }(v)",
]


def comparison_trials():
    stored = [
        store.replace("USE", comparison.replace("context.TODO()", "todo"))
        for store in STORES
        for comparison in COMPARISONS
        if "slowWith" not in comparison
    ]
    for comparison in COMPARISONS + stored + ALSO_PASSED:
        for parameter, body in [("v context.Context", "@"), ("", "v := context.WithoutCancel(context.Background()); @")]:
            body = body.replace("@", f"{comparison}; slow(); _ = v")
            code = f"func F#({parameter}) {{ {body} }}\nfunc try#(c context.Context) {{ F#({parameter and 'c'}) }}"
            yield Trial(code, must_stop=True)


# Ways for a vendored package to find the method M# of x at run time: a declaration, and a statement.
PROBES = [
    ("type I# interface{ M#() }", "x.(I#).M#()"),
    ("type i# interface{ M#() }", "x.(i#).M#()"),
    ("type i# = interface{ M#() }", "if v, ok := x.((i#)); ok { v.M#() }"),
    ("type i#[A any] interface{ M#(...A) }", "x.(i#[int]).M#()"),
    ("type i# interface{ M#() }", "switch v := x.(type) { case nil, int: case i#: v.M#() }"),
    ("type i# interface{ M#() }", "x.(interface{ i# }).M#()"),
    ("", "x.(interface{ M#() }).M#()"),
    ("", "type local interface{ M#() }; x.(local).M#()"),
    ("var f# = func(x any) { x.(interface{ M#() }).M#() }", "f#(x)"),
]

# The methods of an error, and how the standard library comes to call them.
LIBRARY_PROBES = [
    ("Unwrap() error { slow(); return io.EOF }", "errors.Is(T#{}, io.EOF)"),
    ("Unwrap() []error { slow(); return []error{io.EOF} }", "errors.Is(T#{}, io.EOF)"),
    ("Is(error) bool { slow(); return true }", "errors.Is(T#{}, io.EOF)"),
    ("As(any) bool { slow(); return true }", "errors.As(T#{}, new(*os.PathError))"),
    ("Timeout() bool { slow(); return true }", "os.IsTimeout(T#{})"),
]


def assertion_trials():
    for declaration, statement in PROBES:
        method = f"type T# struct{{}}\nfunc (T#) M#({'...int' if '...' in declaration else ''}) {{ slow() }}\n"
        code = method + "func try#(context.Context) { outside.Probe#(T#{}) }"
        yield Trial(code, f"{declaration}\nfunc Probe#(x any) {{ {statement} }}", is_refused=True)
    for method, call in LIBRARY_PROBES:
        code = f"type T# struct{{ error }}\nfunc (T#) {method}\nfunc try#(context.Context) {{ note({call}) }}"
        yield Trial(code, is_refused=True)

    # The module asks an outside value for a method that one of its own types has too.
    hidden = "type B# interface{ N#() }\ntype t# struct{}\nfunc (t#) N#() {}\nfunc (*t#) M#() {}\n"
    hidden += "func New#() B# { return &t#{} }"
    own = "type I# interface{ M#() }\ntype T# struct{}\nfunc (T#) M#() { slow() }\n"
    for statement in ["outside.New#().(I#).M#()", "switch v := outside.New#().(type) { case I#: v.M#(); note(1) }"]:
        yield Trial(own + f"func try#(context.Context) {{ {statement} }}", hidden, is_refused=True)

    # A private likeness that nothing asks about is no obstacle.
    for outside in [hidden, "type i# interface{ M#() }\nfunc New#() any { return nil }"]:
        yield Trial(own + "func try#(context.Context) { outside.New#(); any(T#{}).(I#).M#() }", outside, must_stop=True)


# Ways to link pull# to a function or a method that calls the target, by its symbol.
LINKS = [
    ("f#", "func f#(_ *T#, n int)"),
    ("(*T#).m", "func (*T#) m(n int)"),
    ("U#.m", "func (U#) m(n int)"),
]


def link_trials():
    types = "type T# struct{}\ntype U# struct{ *T# }\n"
    call = "func try#(context.Context) { pull#(nil, 7) }"
    for symbol, declaration in LINKS:
        for gap in ["\n", "\n\nvar _ int\n"]:
            pull = f"//go:linkname pull# main.{symbol}{gap}func pull#(_ *T#, n int)\n"
            yield Trial(f"{types}{declaration} {{ slow(); note(n) }}\n{pull}{call}", is_refused=True)
    for gap in ["\n", "\n\nvar _ int\n"]:
        push = f"//go:linkname push# y.io/outside.Pull#{gap}func push#(n int) {{ slow(); note(n) }}\n"
        pull = 'import _ "unsafe"\n//go:linkname Pull#\nfunc Pull#(n int)'
        yield Trial(push + "func try#(context.Context) { outside.Pull#(7) }", pull, is_refused=True)


def go_file(number, trial):
    code = (trial.code + "\nfunc init() { trials[#] = try# }\n").replace("#", str(number))
    paths = ["context", "errors", "io", "net/http", "os", "y.io/outside"]
    imports = [f'import "{path}"\n' for path in paths if path.split("/")[-1] + "." in code]
    imports += ['import _ "unsafe"\n'] if "go:linkname" in code else []
    return f"package main\n{''.join(imports)}{code}"


def notes():
    lines = [line.split() for line in run("go", "run", "-gcflags=-N -l", ".").stdout.splitlines()]
    return {int(line[0]): line[1:] for line in lines}


def plan():
    """Takes out the trials that a refusal names, until there's a plan. Returns their numbers."""
    refused = set()
    while True:
        options = ["--out", "../patches", "--target", "m.slow*", "--entry", "m.main", "--stage-size", "100"]
        result = run(os.environ["PROGRAM"], ".", *options, exit_code=None)
        if result.returncode == 0:
            return refused
        named = {int(number) for number in re.findall(r"\(t(\d+)\.go:", result.stderr)}
        assert result.returncode == 1 and named, result.stderr[:2000]
        for number in named:
            Path(f"module/t{number}.go").unlink()
        refused |= named


def check(trials, numbers, problem, is_right):
    wrong = [number for number in sorted(numbers) if not is_right(number)]
    for number in wrong[:5]:
        print(f"trial {number} {problem}:\n{trials[number].code}\n{trials[number].outside}")
    assert not wrong, f"{len(wrong)} trials {problem}"


def main():
    kinds = [nil_trials, caller_trials, assignment_trials, comparison_trials, assertion_trials, link_trials]
    trials = [trial for kind in kinds for trial in kind()]
    write("go.mod", "module x.io/m\n\ngo 1.22\n\nrequire y.io/outside v1.0.0\n")
    write("vendor/modules.txt", "# y.io/outside v1.0.0\n## explicit; go 1.22\ny.io/outside\n")
    write("main.go", MAIN)
    for number, trial in enumerate(trials):
        write(f"t{number}.go", go_file(number, trial))
        if trial.outside:
            write(f"vendor/y.io/outside/t{number}.go", f"package outside\n{trial.outside}\n".replace("#", str(number)))

    def unstopped(noted):
        return ["ran" if word == "stopped" else word for word in noted]

    before = notes()
    check(trials, range(len(trials)), "failed before the plan", lambda n: "panicked" not in before[n])
    refused = plan()
    patched = before.keys() - refused
    for patch in sorted(Path("patches").iterdir()):
        run("patch", "-s", "-p1", "-i", f"../{patch}")
        after = notes()
        check(trials, patched, f"changed in {patch.name}", lambda n: unstopped(after[n]) == unstopped(before[n]))

    check(trials, patched, "didn't stop", lambda n: not trials[n].must_stop or "ran" not in after[n])
    check(trials, patched, "should have been refused", lambda n: not trials[n].is_refused)
    check(trials, refused, "shouldn't have been refused", lambda n: trials[n].is_refused)


main()
