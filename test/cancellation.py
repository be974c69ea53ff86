#!/usr/bin/env python3
"""Runs generated programs to see whether a cancellation really arrives at the target.

Each trial is a chain of functions, each in its own package, from a request down to a target. The
target hands its context back to main, which cancels the request and looks at that context. So the
judge is Go itself, and not the survey that the plan was made from. Set SEED to draw other trials.
"""
import os
import random
import re
import shutil
from pathlib import Path
from typing import NamedTuple

from modules import run, write

DEPTH = 4
DRAWN_TRIALS = 300


class Signature(NamedTuple):
    parameters: str
    arguments: str  # how a caller passes the context ARG
    own: str = ""  # how the body names its context, if it can


SIGNATURES = {
    "none": Signature("", ""),
    "variadic": Signature("int, ...string", "1"),
    "named": Signature("ctx context.Context", "ARG", "ctx"),
    "blank": Signature("_ context.Context", "ARG"),
    "second": Signature("n int, c context.Context", "1, ARG", "c"),
    "unnamed": Signature("int, context.Context", "1, ARG"),
    "wider": Signature("job kit.Job", "kit.Job{Context: ARG}", "job"),
    "handler": Signature("w http.ResponseWriter, r *http.Request", "nil, kit.Request(ARG)", "r.Context()"),
}


class Form(NamedTuple):
    declaration: str  # each # becomes the trial's number
    value: str  # how the package above names it
    signature: str = ""  # the only one that it can have, if any
    receiver: str = ""  # what comes before its arguments


METHOD = "type T# struct{}\nfunc (T#) M#(PARAMS) { BODY }\n"
INTERFACE = METHOD + "type I# interface{ M#(PARAMS) }\n"
STORED = "func f#(PARAMS) { BODY }\n"
FORMS = {
    "function": Form("func F#(PARAMS) { BODY }", "below.F#"),
    "generic": Form("func F#[A any](PARAMS) { BODY }", "below.F#[int]"),
    "method": Form(METHOD, "below.T#{}.M#"),
    "method_expression": Form(METHOD, "below.T#.M#", receiver="below.T#{}, "),
    "interface_expression": Form(INTERFACE, "below.I#.M#", receiver="below.T#{}, "),
    "promoted": Form(METHOD + "type U# struct{ *T# }", "below.U#{T#: &below.T#{}}.M#"),
    "generic_type": Form("type T#[A any] struct{}\nfunc (*T#[A]) M#(PARAMS) { BODY }", "new(below.T#[int]).M#"),
    "interface": Form(INTERFACE, "below.I#(below.T#{}).M#"),
    "embedded": Form(INTERFACE + "type J# interface{ I# }\ntype U# struct{ J# }", "below.U#{J#: below.T#{}}.M#"),
    "asserted": Form(INTERFACE, "any(below.T#{}).(below.I#).M#"),
    "unnamed_interface": Form(METHOD + "var V# interface{ M#(PARAMS) } = T#{}", "below.V#.M#"),
    "constraint": Form(INTERFACE + "func F#[A I#](PARAMS) { var a A; a.M#(OWN_ARGS) }", "below.F#[below.T#]"),
    "outside_interface": Form(
        "type T# struct{}\nfunc (T#) Ping(PARAMS) error { BODY; return nil }", "driver.Pinger(below.T#{}).Ping", "named"
    ),
    "outside_embedded": Form(
        "type T# struct{}\nfunc (T#) ServeHTTP(PARAMS) { BODY }\ntype I# interface{ http.Handler }",
        "below.I#(below.T#{}).ServeHTTP",
        "handler",
    ),
    "recursion": Form(
        "var again# bool\nfunc F#(PARAMS) { if again# { BODY } else { g#(OWN_ARGS) } }\n"
        "func g#(PARAMS) { again# = true; F#(OWN_ARGS) }",
        "below.F#",
    ),
    # These are called through hooks.
    "seam": Form(STORED + "var V# = f#", "below.V#"),
    "literal_seam": Form("var V# = func(PARAMS) { BODY }", "below.V#"),
    "hook_field": Form(METHOD + "type S# struct{ F func(PARAMS) }\nvar V# = &S#{T#{}.M#}", "below.V#.F"),
    "table": Form("var V# = map[int][]func(PARAMS){0: {func(PARAMS) {}, func(PARAMS) { BODY }}}", "below.V#[0][1]"),
    "hook_result": Form(STORED + "func P#() func(PARAMS) { return f# }", "below.P#()"),
    "hook_parameter": Form(STORED + "func F#(PARAMS) { func(f func(PARAMS)) { f(OWN_ARGS) }(f#) }", "below.F#"),
    "named_type": Form(STORED + "type N# func(PARAMS)\nvar V# []N#\nfunc init() { V# = append(V#, f#) }", "below.V#[0]"),
    "adapter": Form(
        STORED + "type N# func(PARAMS)\nfunc (f N#) M#(PARAMS) { f(OWN_ARGS) }\n"
        "type I# interface{ M#(PARAMS) }\nvar V# I# = N#(f#)",
        "below.V#.M#",
    ),
    # Its literal has to get the request's context, and not the one that P# is given.
    "stored_literal": Form(
        STORED + "func P#(context.Context) func(PARAMS) { if false { return f# }; return func(PARAMS) { BODY } }",
        "below.P#(context.Background())",
    ),
}

# What a function does with the context FROM, and the context that it then gives to CALL.
ROUTES = {
    "direct": ("CALL", "FROM"),
    "derived": ("a, stop := context.WithTimeout(FROM, time.Hour); _ = stop; CALL", "a"),
    "variables": ("var a, b context.Context = nil, FROM; a = b; CALL", "a"),
    "later": ("var a context.Context; for range 2 { if a != nil { CALL }; a = FROM }", "a"),
    "field": ("var s struct{ all [1]context.Context }; s.all[0] = FROM; CALL", "s.all[0]"),
    "pointer": ("p := new(context.Context); *p = FROM; CALL", "*p"),
    "ranged": ("for _, a := range []context.Context{FROM} { CALL }", "a"),
    "switched": ("switch a := any(FROM).(type) { case context.Context: CALL }", "a"),
    "closure": ("get := func() context.Context { return FROM }; CALL", "get()"),
    "setter": ("var a context.Context; set := func(k context.Context) { a = k }; set(FROM); CALL", "a"),
    "shadowed": ("{ ctx := context.WithValue(FROM, kit.Job{}, 1); CALL }", "ctx"),
    "declared_first": ("{ var ctx context.Context; ctx = context.WithValue(FROM, kit.Job{}, 1); CALL }", "ctx"),
    "declared_for_later": ("a := FROM; { var ctx context.Context; CALL; ctx = a; _ = ctx }", "a"),
    "maybe_assigned": ("a := FROM; { var ctx context.Context; if false { ctx = a }; CALL; _ = ctx }", "a"),
    "named_result": ("a := func() (ctx context.Context) { ctx = FROM; return }(); CALL", "a"),
    "hidden": ("a := FROM; for ctx := range 1 { c, job, r := ctx, 0, 0; _ = c + job + r; CALL }", "a"),
}

# How FUNC is called with the context ARG. ARGS pass that on, and INNER pass a literal's own.
WAYS = {
    "called": "FUNC(ARGS)",
    "started": "go FUNC(ARGS)",
    "deferred": "defer FUNC(ARGS)",
    "closure": "new(sync.Once).Do(func() { FUNC(ARGS) })",
    "literal": "go func(k context.Context) { FUNC(INNER) }(ARG)",
    "local_literal": "f := func(k context.Context) { FUNC(INNER) }; g := f; g(ARG)",
    "helper": "kit.Retry(ARG, func(k context.Context) { FUNC(INNER) })",
    "outside_helper": "pprof.Do(ARG, pprof.Labels(), func(k context.Context) { FUNC(INNER) })",
    "value": "f := FUNC; f(ARGS)",
}
# These need FUNC to be a func(context.Context) already.
CALLBACK_WAYS = {
    "value_to_helper": "kit.Retry(ARG, FUNC)",
    "by_field": "h := struct{ f func(context.Context) }{FUNC}; h.f(ARG)",
    "by_map": "h := map[int]func(context.Context){0: FUNC}; h[0](ARG)",
    "as_receiver": "kit.Task(FUNC).Run(ARG)",
}
WAYS |= CALLBACK_WAYS
# This has no context to pass until its helper gains one.
DETACHED = {"to_helper_without_context": "kit.Detach(FUNC)"}

# README.md says that these aren't followed. They show that a trial can fail.
UNFOLLOWED_CALLBACKS = {
    "callback_by_channel": "all := make(chan func(context.Context), 1); all <- FUNC; (<-all)(ARG)",
    "callback_by_pointer": "p := new(func(context.Context)); *p = FUNC; (*p)(ARG)",
}
# Nor are these, but the call can be seen, so they get a warning.
UNFOLLOWED_CONTEXTS = {
    "by_global": "kit.Global = ARG; FUNC(kit.Global)",
    "by_result": "FUNC(kit.Placeholder())",
    "by_channel": "all := make(chan context.Context, 1); all <- ARG; FUNC(<-all)",
    "by_pointer": "var a context.Context; p := &a; *p = ARG; FUNC(a)",
    "as_another_type": "f := func(v any) { FUNC(v.(context.Context)) }; f(ARG)",
}
UNFOLLOWED_WAYS = UNFOLLOWED_CONTEXTS | UNFOLLOWED_CALLBACKS

KIT = """package kit
import ("context"; "net/http")
type Job struct{ context.Context }
var Global context.Context
var Seen = make(chan context.Context, 1)
func Request(c context.Context) *http.Request { return new(http.Request).WithContext(c) }
type Task func(context.Context)
func (t Task) Run(c context.Context) { t(c) }
func Placeholder() context.Context { return context.TODO() }
func Detach(f func(context.Context)) { f(context.TODO()) }
func Retry(c context.Context, f any) {
	switch f := f.(type) {
	case func(context.Context): f(c)
	case func(context.Context) error: _ = f(c)
	}
}
"""

MAIN = """package main
import ("context"; "fmt"; "time"; "x.io/m/kit"; "x.io/m/TOP")
func try(serve func(context.Context)) (outcome any) {
	defer func() { if r := recover(); r != nil { outcome = r } }()
	request, cancel := context.WithCancel(context.Background())
	defer cancel()
	serve(request)
	select {
	case seen := <-kit.Seen:
		if seen.Err() != nil { return "canceled too soon" }
		cancel()
		if seen.Err() != nil { return "canceled" }
		return "still running"
	case <-time.After(10 * time.Second):
		return "never called"
	}
}
func main() {
	for _, serve := range []func(context.Context){ALL} { fmt.Println(try(serve)) }
}
"""


class Hop(NamedTuple):
    """One function of a trial, and how it calls the one below."""

    signature: str = "none"
    form: str = "function"
    source: str = "placeholder"  # or "own", or "background"
    route: str = "direct"
    way: str = "called"


def source_of(hop):
    own = SIGNATURES[hop.signature].own
    if hop.source == "own" and own:
        return own
    return "context.Background()" if hop.source == "background" else "context.TODO()"


def arguments_of(callee):
    return FORMS[callee.form].receiver + SIGNATURES[callee.signature].arguments


def can_call(hop, callee):
    if hop.way == "value":  # These can't be stored unless they have a context.
        return "ARG" in arguments_of(callee) or not FORMS[callee.form].receiver
    odd_form = "named_type" if hop.way == "value_to_helper" else "outside_interface"
    return hop.way not in CALLBACK_WAYS or arguments_of(callee) == "ARG" and callee.form != odd_form


def go_file(level, number, hop, callee):
    if callee is None:
        body = "kit.Seen <- FROM"
    else:
        route, passed = ROUTES[hop.route]
        arguments = arguments_of(callee)
        call = (WAYS | DETACHED | UNFOLLOWED_WAYS)[hop.way].replace("FUNC", FORMS[callee.form].value)
        call = call.replace("ARGS", arguments).replace("INNER", arguments.replace("ARG", "k"))
        # A route's variables have to be used, even if the callee takes no context.
        if "ARG" not in call and hop.route != "direct":
            call = "_ = ARG; " + call
        body = route.replace("CALL", call).replace("ARG", passed)

    signature = SIGNATURES[hop.signature]
    text = FORMS[hop.form].declaration.replace("BODY", body).replace("PARAMS", signature.parameters)
    text = text.replace("OWN_ARGS", signature.arguments.replace("ARG", "FROM"))
    text = text.replace("FROM", source_of(hop)).replace("#", str(number))
    paths = ["context", "database/sql/driver", "net/http", "runtime/pprof", "sync", "time", "x.io/m/kit"]
    imports = [f'import "{path}"\n' for path in paths if path.split("/")[-1] + "." in text]
    if callee is not None:
        imports.append(f'import below "x.io/m/p{level - 1}"\n')
    return f"package p{level}\n{''.join(imports)}{text}\n"


def draw_trial(rng):
    """Returns its hops, from the target up. The last one receives the request."""
    hops = []
    while len(hops) < DEPTH:
        hop = Hop(*(rng.choice(list(names)) for names in [SIGNATURES, FORMS, ["placeholder", "own"], ROUTES, WAYS]))
        hop = hop._replace(signature=FORMS[hop.form].signature or hop.signature)
        if hop.route in ("declared_first", "named_result"):
            hop = hop._replace(source="placeholder")  # Its own context is hidden there.
        if len(hops) in (0, DEPTH - 1):
            hop = hop._replace(form="function", signature="named" if hops else hop.signature)
        if not hops or can_call(hop, hops[-1]):
            hops.append(hop)
    return hops


def plain_trial(hop):
    return [Hop("named", source="own"), hop, Hop(), Hop("named")]


def plan(folder):
    planned = run(os.environ["PROGRAM"], ".", "--out", f"../{folder}", "--target", "p0.*", "--stage-size", "300")
    return planned, sorted(Path(folder).iterdir())


def check(trials, when, is_right):
    outcomes = run("go", "run", "-gcflags=-N -l", ".").stdout.splitlines()
    assert len(outcomes) == len(trials), outcomes
    wrong = [number for number, outcome in enumerate(outcomes) if not is_right(number, outcome)]
    for number in wrong[:5]:
        print(f"{when}, trial {number}: {outcomes[number]}\n{trials[number]}")
        for level in range(DEPTH):
            print(Path(f"module/p{level}/t{number}.go").read_text())
    assert not wrong, f"{len(wrong)} trials went wrong {when}"
    return outcomes


def main():
    rng = random.Random(int(os.environ.get("SEED", 1)))
    threaded = [draw_trial(rng) for _ in range(DRAWN_TRIALS)]
    threaded += [plain_trial(Hop(way=way)) for way in CALLBACK_WAYS | DETACHED]
    left_alone = [plain_trial(Hop(way=way)) for way in UNFOLLOWED_WAYS]
    left_alone += [plain_trial(Hop(source="background", route=route)) for route in ROUTES]
    left_alone += [plain_trial(Hop(source="background", way=way)) for way in WAYS]
    trials = threaded + left_alone

    top = f"p{DEPTH - 1}"
    write("go.mod", "module x.io/m\n\ngo 1.22\n")
    write("kit/kit.go", KIT)
    write("main.go", MAIN.replace("TOP", top).replace("ALL", ", ".join(f"{top}.F{n}" for n in range(len(trials)))))
    for number, hops in enumerate(trials):
        for level, hop in enumerate(hops):
            write(f"p{level}/t{number}.go", go_file(level, number, hop, hops[level - 1] if level else None))

    last = check(trials, "before the plan", lambda _, outcome: outcome in ("canceled", "still running"))
    assert last.count("canceled") < len(threaded) / 10, "the trials leave too little to do"

    # No stage may break a program, or lose a cancellation that used to arrive.
    planned, patches = plan("patches")
    assert len(patches) > 2
    for patch in patches:
        if patch == patches[len(patches) // 2]:
            shutil.copytree("module", "halfway")
        run("patch", "-s", "-p1", "-i", f"../{patch}")
        last = check(trials, f"after {patch.name}", lambda n, outcome: outcome in ("canceled", last[n]))

    def is_finished(number, outcome):
        return outcome == ("canceled" if number < len(threaded) else "still running")

    check(trials, "at the end", is_finished)
    warned = re.findall(r"at p(\d)/t(\d+)\.go:\d+ that isn't followed", planned.stderr)
    lost = [("1", str(n)) for n, hops in enumerate(trials) if hops[1].way in UNFOLLOWED_CONTEXTS]
    assert sorted(warned) == sorted(lost), f"the warnings name {warned}, and not {lost}"
    for level in range(DEPTH):
        for number in range(len(threaded)):
            assert "TODO" not in Path(f"module/p{level}/t{number}.go").read_text(), trials[number]
        for number in range(len(threaded), len(trials)):
            hops = trials[number]
            original = go_file(level, number, hops[level], hops[level - 1] if level else None)
            assert Path(f"module/p{level}/t{number}.go").read_text() == original, hops

    # The same command carries on from halfway.
    shutil.rmtree("module")
    Path("halfway").rename("module")
    for patch in plan("rest")[1]:
        run("patch", "-s", "-p1", "-i", f"../{patch}")
    check(trials, "after a second run", is_finished)


main()
