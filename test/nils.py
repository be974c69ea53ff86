#!/usr/bin/env python3
"""Runs generated functions along every path, to see where their context is nil.

A refusal has to name the first such line of each function, and an entry point has to pass its variable on
all of the other lines and on none of those. Each function tests all that may fail, so its own code shows
every nil. Set SEED to draw other functions.
"""
import os
import re
from pathlib import Path

from drawing import CHOICE, LOOP, Grammar, draw_body, explore, require_none, seeded, write_module
from modules import run

FUNCTIONS = 1500

MAIN = """package main
import  ("context"; "io"; "os")

type C = context.Context
func fresh() C { return context.Background() }
func find() C { if flip() { return nil }; return fresh() }
func lookUp() (C, bool) { c := find(); return c, c != nil }
func begin() (C, error) {
	if !flip() { return fresh(), nil }
	if flip() { return nil, io.EOF }
	return nil, &os.PathError{Err: os.ErrNotExist}
}
func Fatal() {}
func giveUp() { panic("on purpose") }
func slow(line int) {}
func probe(c C, line int) { if c == nil { note(line) } }
"""

IMPORTS = 'import  ("errors"; "io"; "os")\nvar _, _, _ = errors.Is, io.EOF, os.Args\n'

# A deferred call gets its context at once, and a literal also counts where it is written. HERE looks there.
USES = ["slow(LINE)"] * 4 + ["/*HERE LINE*/ defer slow(LINE)", "/*HERE LINE*/ defer func() { slow(LINE) }()"]
EVENTS = ["Fatal()", "if flip() { ctx = nil; giveUp() }", "ctx = fresh()", "ctx = fresh()", "other = fresh()"]
ASSIGNMENTS = [
    "ctx = nil",
    "ctx = other",
    "other = C(ctx)",
    "ctx, other = other, ctx",
    "{ reset := func() { ctx = nil }; slow(LINE); if flip() { reset() } }",
    "if flip() { defer func() { other = nil }() }",
]
FAILURES = [
    "ctx, err = begin(); err != nil",
    "ctx, err = begin(); nil == (err)",
    "ctx, err = begin(); err == io.EOF",
    "ctx, err = begin(); err != io.EOF && err != nil",
    "ctx, err = begin(); err == nil || flip()",
    "ctx, err = begin(); errors.Is(err, io.EOF)",
    "ctx, err = begin(); !errors.As(err, new(*os.PathError))",
    "ctx, err = begin(); os.IsNotExist(err)",
    "ctx, found = lookUp(); !found",
    "ctx, found = lookUp(); found && flip()",
    "ctx, found = lookUp(); found == false",
    "ctx, found = any(find()).(C); found",
    "other, err = begin(); err != nil",
    "ctx = find(); ctx == nil",
    "other = find(); other != nil",
]
COMPOUNDS = [(f"if {failure} {{@}}{rest}", []) for failure in FAILURES for rest in ["", " else {@}"]] + [
    ("other, err = begin(); ctx = other; if err != nil {@}", []),
    ("ctx, err = begin(); if copied := err; copied == nil {@} else {@}", []),
    ("ctx = find(); if copied := any(ctx); copied != nil {@} else {@}", []),
    ("L#: switch ctx, err = begin(); err { case nil:@ case io.EOF:@}", CHOICE),
    ("L#: switch ctx, err = begin(); err.(type) { case *os.PathError:@ case nil:@}", CHOICE),
    ("L#: switch ctx, err = begin(); { case err != nil:@ fallthrough; default:@}", CHOICE),
    ("L#: switch ctx = find(); ctx.(type) { case nil:@ default:@}", CHOICE),
    ("L#: for ctx, err = begin(); err != nil; ctx, err = begin() {@}", LOOP),
]
DECLARATIONS = "var other C; var err error; var found bool; _, _, _ = other, err, found"


def draw_function(rng, number):
    # A function would pass its own context in place of an inner one that's nil.
    if number % 2:
        start, inner = f"func F{number}(ctx C) {{ {DECLARATIONS}", "var other C; _ = other"
    else:
        start, inner = f"func Entry{number}() {{ {DECLARATIONS}; ctx := fresh(); _ = ctx", "ctx := ctx; _ = ctx"
    return f"{start}\n{draw_body(rng, Grammar(USES, EVENTS, ASSIGNMENTS, COMPOUNDS, inner))}\n}}"


def main():
    rng = seeded()
    functions = "\n".join(draw_function(rng, number) for number in range(FUNCTIONS))
    calls = [f"F{number}(fresh())" if number % 2 else f"Entry{number}()" for number in range(FUNCTIONS)]
    lines = write_module(MAIN, IMPORTS + functions, calls)
    function_of, number = {}, -1
    for at, line in enumerate(lines, 1):
        number += line.startswith("func ")
        if "slow(" in line:
            function_of[at] = number

    drawn = Path("module/drawn.go")
    options = ["--out", "../patches", "--target", "m.slow", "--entry", "m.Entry*", "--entry-context"]
    refusal = run(os.environ["PROGRAM"], ".", *options, exit_code=1).stderr
    refused = {int(line) for line in re.findall(r"at drawn\.go:(\d+), where it may be nil", refusal)}

    in_entries = {line for line, number in function_of.items() if number % 2 == 0}
    drawn.write_text("\n".join(text if at in in_entries else text.replace("slow(", "note(") for at, text in enumerate(lines, 1)))
    run(os.environ["PROGRAM"], ".", *options)
    run("patch", "-s", "-p1", "-i", "../patches/stage-001.patch")
    passed = {int(line) for line in re.findall(r"slow\(ctx, (\d+)\)", drawn.read_text())}

    drawn.write_text(re.sub(r"/\*HERE (\d+)\*/", r"slow(\1);", "\n".join(lines)).replace("slow(", "probe(ctx, "))
    nil = explore(FUNCTIONS, {line: function_of[line] for line in refused | (in_entries - passed)})
    assert 0.2 < len(nil) / len(function_of) < 0.7, "the functions are too one-sided"

    firsts = set({function_of[line]: line for line in sorted(nil - in_entries, reverse=True)}.values())
    require_none(nil & passed, "passed a nil variable", lines)
    require_none(firsts - refused, "should have been refused", lines)
    require_none(in_entries - nil - passed, "passed over a good variable", lines)
    require_none(refused - firsts, "shouldn't have been refused", lines)


main()
