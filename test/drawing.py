"""Draws Go functions with every kind of branch, loop and jump, and runs them along all of their paths."""
import itertools
import os
import random
import re
from typing import NamedTuple

from modules import run, write

STATEMENTS = 9

EXPLORER = """package main
import  ("fmt"; "os"; "strconv")

func closed() chan struct{} { c := make(chan struct{}); close(c); return c }
func maybe() chan struct{} { if flip() { return closed() }; return nil }

// What's deferred doesn't count if a run is cut short.
var noted = map[int]bool{}
func note(line int) { if !isCut { noted[line] = true } }
func calm() { if r := recover(); r != nil && r != "on purpose" { panic(r) } }

// Runs f with every sequence of flips, up to a depth.
var flips []bool
var used, depth int
var isCut bool
func flip() bool {
	if isCut = used == depth; isCut { panic("long enough") }
	if used == len(flips) { flips = append(flips, false) }
	used++
	return flips[used-1]
}
func explore(f func()) {
	for flips = nil; ; flips[len(flips)-1] = true {
		used, isCut = 0, false
		func() {
			defer func() { if r := recover(); r != nil && r != "long enough" && r != "on purpose" { panic(r) } }()
			f()
		}()
		for len(flips) > 0 && flips[len(flips)-1] { flips = flips[:len(flips)-1] }
		if len(flips) == 0 { return }
	}
}
func main() {
	all := []func(){ALL}
	depth, _ = strconv.Atoi(os.Args[1])
	for _, number := range os.Args[2:] { n, _ := strconv.Atoi(number); explore(all[n]) }
	for line := range noted { fmt.Println(line) }
}
"""

# Each @ is a block, and each # a new label's number. With each is how its blocks may be left.
LOOP = ["break", "continue", "break L#", "continue L#"]
CHOICE = ["break", "break L#"]
COMPOUNDS = [
    ("if flip() {@}", []),
    ("if flip() {@} else {@}", []),
    ("L#: for flip() {@}", LOOP),
    ("L#: for { flip();@}", LOOP),
    ("L#: for range 1 << 30 { if flip() { break };@}", LOOP),
    ("L#: switch { case flip():@ case flip():@}", CHOICE),
    ("L#: switch flip() { default:@ case true:@}", CHOICE),
    ("L#: switch { case flip():@ fallthrough; default:@}", CHOICE),
    ("L#: switch map[bool]any{true: 1}[flip()].(type) { case int:@ default:@}", CHOICE),
    ("L#: select { default:@ case _, _ = <-maybe():@}", CHOICE),
    ("@ L#: ;", ["goto L#"]),
    ("L#: flip();@", ["goto L#"]),
]


class Grammar(NamedTuple):
    uses: list  # each LINE becomes its line's number
    events: list
    assignments: list
    compounds: list  # besides COMPOUNDS
    declarations: str  # these begin an inner block
    literal_start: str = "defer calm()"
    literals_assign: bool = True  # to the variables around them


def seeded():
    return random.Random(int(os.environ.get("SEED", 1)))


def draw_body(rng, grammar):
    labels = itertools.count()
    room = STATEMENTS

    def statement(exits, may_assign):
        nonlocal room
        room -= 1
        kind = rng.choices(["use", "event", "assignment", "compound", "inner", "literal"], [6, 4, 3, 6, 1, 1])[0]
        if kind == "event":
            return rng.choice(grammar.events)
        if kind == "assignment" and may_assign:
            return rng.choice(grammar.assignments)
        if kind == "compound" and room > 0:
            text, own_exits = rng.choice(COMPOUNDS + grammar.compounds)
            label = str(next(labels))
            exits = exits + [way.replace("#", label) for way in own_exits]
            text = re.sub("@", lambda _: block(exits, may_assign), text.replace("#", label))
            return text if re.search(rf" L{label}\n", text) else text.replace(f"L{label}: ", "")
        if kind == "inner" and room > 0:
            return f"{{ {grammar.declarations};{block(exits, True)}}}"
        if kind == "literal" and room > 0:
            # The flip keeps the code after it alive, even if the literal never returns.
            return f"if flip() {{ func() {{ {grammar.literal_start};{block([], grammar.literals_assign)}}}() }}"
        return rng.choice(grammar.uses)

    def block(exits, may_assign):
        lines = [statement(exits, may_assign) for _ in range(rng.randint(1, 2))]
        if rng.random() < 0.4:
            lines.append(rng.choice(["return", 'panic("on purpose")'] + exits * 2))
        return "\n" + "\n".join(lines) + "\n"

    lines = []
    while room > 0:
        lines.append(statement([], True))
    return "\n".join([*lines, grammar.uses[0]])


def write_module(main, drawn, calls):
    """Takes a statement that runs each drawn function. Returns the lines of drawn.go."""
    lines = [line.replace("LINE", str(at + 1)) for at, line in enumerate(["package main", *drawn.splitlines()])]
    write("go.mod", "module m\n\ngo 1.24\n")
    write("main.go", main)
    write("explore.go", EXPLORER.replace("ALL", ", ".join(f"func() {{ {call} }}" for call in calls)))
    write("drawn.go", "\n".join(lines) + "\n")
    return lines


def explore(count, expected):
    """Returns the lines that some run noted. It looks harder for those in expected, which gives their functions."""

    def noted(depth, numbers):
        return {int(line) for line in run("./explore", str(depth), *map(str, numbers)).stdout.split()}

    run("go", "build", "-gcflags=-N -l", "-o", "explore", ".")
    found = noted(12, range(count))
    return found | noted(18, {number for line, number in expected.items() if line not in found})


def require_none(wrong, problem, lines):
    for line in sorted(wrong)[:3]:
        first = max(at for at in range(line) if lines[at].startswith("func "))
        print(f"line {line} {problem}:", "\n".join(lines[first:]).split("\nfunc ")[0], sep="\n")
    assert not wrong, f"{len(wrong)} lines {problem}"


def judge_warnings(main, imports, functions, calls, warning, options=()):
    """Plans for some drawn functions. The warnings have to name just the lines that the patched ones note.

    warning is a pattern, whose two groups are a function's number and a line.
    """
    drawn = "\n".join(functions)
    lines = write_module(main, f"{imports}\n{drawn}", calls)
    usual = ["--out", "../patches", "--target", "m.slow*", "--entry", "m.main", "--stage-size", "100000"]
    planned = run(os.environ["PROGRAM"], ".", *usual, *options)
    warned = {int(line): number for number, line in re.findall(warning, planned.stderr)}
    assert len(warned) == len(planned.stderr.splitlines()), planned.stderr[:2000]
    run("patch", "-s", "-p1", "-i", "../patches/stage-001.patch")
    noted = explore(len(functions), warned)
    assert len(functions) / 2 < len(noted) < drawn.count("LINE") * 0.7, "the functions are too one-sided"
    require_none(noted - set(warned), "got no warning", lines)
    require_none(set(warned) - noted, "got a needless warning", lines)
