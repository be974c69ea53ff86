#!/usr/bin/env python3
"""Runs generated entry points, to see which context each call passes with --entry-context.

Each context carries the line that made it, and the target prints the one that it gets. A model of Go's
scopes says which that has to be. The same module is planned without the option too. Set SEED to draw
other entry points.
"""
import os
import random
import shutil
from pathlib import Path
from typing import NamedTuple

from modules import run, write

ENTRIES = 1000
NAMES = ["a", "b", "ctx"]

MAIN = """package main
import  ("context"; "fmt")
type C = context.Context
type wider struct{ C }
var a, b, ctx = made(-1), made(-1), made(-1)
func made(line int) C { return context.WithValue(context.Background(), wider{}, line) }
func slow(line int) int { report(context.TODO(), line); return line }
func report(c C, line int) { fmt.Println(line, c.Value(wider{})) }
func middle(line int) int { return slow(line) }
var hook = middle
func main() { ALL }
"""

# The stage that gives each one a context. The hook changes with the function in it.
CALLEES = {"slow": 1, "middle": 2, "hook": 2}

# Ways to declare NAME, and whether it can then be passed.
DECLARATIONS = [
    ("NAME := made(CALL)", True),
    ("var NAME context.Context = made(CALL)", True),
    ("NAME, _ := context.WithCancel(made(CALL))", True),
    ("NAME := CALL", False),
    ("NAME := wider{made(CALL)}", False),
    ("var NAME C; CALL", False),
]

# Blocks that run once and declare NAME, and whether it can be passed in them.
BLOCKS = [
    ("if NAME := made(CALL); true {", "}", True),
    ("for _, NAME := range []C{made(CALL)} {", "}", True),
    ("switch NAME := any(made(CALL)).(type) { case C:", "}", True),
    ("switch NAME := any(made(CALL)).(type) { default:", "}", False),
    ("CALL; func(NAME int) {", "}(0)", False),
    ("CALL; func() (NAME C) {", "return }()", False),
]


class Variable(NamedTuple):
    name: str
    line: int
    can_pass: bool


class Call(NamedTuple):
    entry: int
    stage: int
    passed: Variable  # or None, for a placeholder


def draw(rng):
    """Returns the file's lines, the call on each line that has one, and the line of each entry point."""
    lines, calls, starts = ["package main", 'import  "context"'], {}, []

    def add(text, name, visible):
        meant = {variable.name: variable for variable in visible}.values()
        passed = max((each for each in meant if each.can_pass), key=lambda each: each.line, default=None)
        callee, line = rng.choice(list(CALLEES)), len(lines) + 1
        calls[line] = Call(len(starts) - 1, CALLEES[callee], passed)
        lines.append(text.replace("CALL", f"{callee}({line})").replace("NAME", name))
        return line

    def block(visible, free, depth):
        for _ in range(rng.randint(1, 4)):
            kind = rng.choice(["call", "declaration", "block"])
            if kind == "declaration" and free:
                (text, can_pass), name = rng.choice(DECLARATIONS), free.pop(rng.randrange(len(free)))
                if text.startswith("var NAME C"):  # Its call comes after it.
                    visible = visible + [Variable(name, 0, False)]
                visible = visible + [Variable(name, add(text + "; _ = NAME", name, visible), can_pass)]
            elif kind == "block" and depth < 3:
                (opening, closing, can_pass), name = rng.choice(BLOCKS), rng.choice(NAMES)
                inner = Variable(name, add(opening + " _ = NAME", name, visible), can_pass)
                block(visible + [inner], [other for other in NAMES if other != name], depth + 1)
                lines.append(closing)
            else:
                add("CALL", "", visible)

    for number in range(ENTRIES):
        lines.append(f"func Entry{number}() {{")
        starts.append(len(lines))
        block([], list(NAMES), 0)
        lines.append("}")
    return lines, calls, starts


def output_of(folder, *command):
    """Requires the command to print no warning."""
    result = run(*command, folder=folder)
    assert not result.stderr, result.stderr[:2000]
    return result.stdout


def check(folder, options, calls, starts):
    """Plans, and runs each stage. Returns the description of the stages."""
    options += ["--out", f"../{folder}.patches", "--target", "m.slow", "--entry", "m.Entry*", "--stage-size", "1"]
    stages, closing = output_of(folder, os.environ["PROGRAM"], ".", *options).split(" Each stage type-checks.\n")
    patches = sorted(Path(f"{folder}.patches").iterdir())
    assert len(patches) == max(CALLEES.values())
    for stage, patch in enumerate(patches, 1):
        output_of(folder, "patch", "-s", "-p1", "-i", f"../{patch}")
        got = dict(line.split() for line in output_of(folder, "go", "run", "-gcflags=-N -l", ".").splitlines())
        for line, call in calls.items():
            wanted = str(call.passed.line) if call.passed and call.stage <= stage else "<nil>"
            assert got[str(line)] == wanted, f"{patch}: line {line} passed {got[str(line)]}, and not {wanted}"

    left = sorted({call.entry for call in calls.values() if not call.passed})
    wanted = [f"A placeholder remains at the entry point m.Entry{n} (drawn.go:{starts[n]})." for n in left]
    first = {}
    for line, call in calls.items():
        if call.passed:
            first.setdefault(call.passed, f"m.Entry{call.entry} passes its variable {call.passed.name} at drawn.go:{line}.")
    assert closing.splitlines() == wanted + list(first.values()), closing[:2000]
    return stages


def main():
    lines, calls, starts = draw(random.Random(int(os.environ.get("SEED", 1))))
    assert 0.3 < sum(1 for call in calls.values() if call.passed) / len(calls) < 0.7, "the calls are too one-sided"
    write("go.mod", "module m\n\ngo 1.22\n", "with")
    write("main.go", MAIN.replace("ALL", "; ".join(f"Entry{n}()" for n in range(ENTRIES))), "with")
    write("drawn.go", "\n".join(lines) + "\n", "with")
    shutil.copytree("with", "without")

    placeholders = {line: call._replace(passed=None) for line, call in calls.items()}
    assert check("with", ["--entry-context"], calls, starts) == check("without", [], placeholders, starts)


main()
