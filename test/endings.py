#!/usr/bin/env python3
"""Runs generated functions along every path, to see where a plan passes a context that has ended.

The warnings have to name just the lines at which some run of the patched program passed one. So the
judge of what can lead to what is Go itself. The contexts are fakes, which end only as NOTES.md says
that a function's own code shows it. The last functions are entry points, which make their own context.
Set SEED to draw other functions.
"""
import itertools
import os
import random
import re
import subprocess
from pathlib import Path

RECEIVERS = 1500
FUNCTIONS = RECEIVERS + 500
STATEMENTS = 9

MAIN = """package main
import  ("context"; "fmt"; "os"; "strconv")

type fake struct {
	context.Context
	parent   *fake
	hasEnded bool
}
var made []*fake
func fresh() context.Context { made = append(made, &fake{}); return made[len(made)-1] }
func derive(c context.Context) context.Context { d := fresh(); d.(*fake).parent = c.(*fake); return d }
func (c *fake) end() {
	c.hasEnded = true
	for _, other := range made { if other.parent == c { other.end() } }
}
type group struct{ Wait func() }
func start(c context.Context) (context.Context, func()) { d := derive(c); return d, d.(*fake).end }
func gather(c context.Context) (*group, context.Context) { d, end := start(c); return &group{end}, d }

// A context may turn out to be done whenever it's asked, and is sure to be if it's waited for.
var isWaiting bool
func (c *fake) Done() <-chan struct{} {
	if !isWaiting && !flip() { return nil }
	isWaiting = false
	c.end()
	return closed()
}
func closed() chan struct{} { c := make(chan struct{}); close(c); return c }
func maybe() chan struct{} { if flip() { return closed() }; return nil }

// What ends inside a literal doesn't count outside it, so this returns a function that undoes it.
func checkpoint() func() {
	var live []*fake
	for _, c := range made { if !c.hasEnded { live = append(live, c) } }
	return func() { for _, c := range live { c.hasEnded = false } }
}

var late = map[int]bool{}
func slow(line int) { slowWith(context.TODO(), line) }
func slowWith(c context.Context, line int) { if c.(*fake).hasEnded { late[line] = true } }

// Runs f with every sequence of flips, up to a depth.
var flips []bool
var used, depth int
func flip() bool {
	if used == depth { panic("long enough") }
	if used == len(flips) { flips = append(flips, false) }
	used++
	return flips[used-1]
}
func explore(f func(context.Context)) {
	for flips = nil; ; flips[len(flips)-1] = true {
		made, used = nil, 0
		func() {
			defer func() { if r := recover(); r != nil && r != "long enough" && r != "on purpose" { panic(r) } }()
			f(fresh())
		}()
		for len(flips) > 0 && flips[len(flips)-1] { flips = flips[:len(flips)-1] }
		if len(flips) == 0 { return }
	}
}
func main() {
	all := []func(context.Context){ALL}
	depth, _ = strconv.Atoi(os.Args[1])
	for _, number := range os.Args[2:] { n, _ := strconv.Atoi(number); explore(all[n]) }
	for line := range late { fmt.Println(line) }
}
"""

USES = ["slow(LINE)", "slowWith(context.TODO(), LINE)"]
ENDINGS = ["cancel()", "g.Wait()", "isWaiting = true; <-ctx.Done()", "defer cancel()"]
ASSIGNMENTS = [
    "ctx, cancel = start(fresh())",
    "ctx, cancel = start(ctx)",
    "g, ctx = gather(ctx)",
    "ctx = derive(ctx)",
    "ctx = fresh()",
    "cancel = func() {}",
]
DECLARATIONS = "g, ctx := gather(fresh()); ctx, cancel := start(ctx); _, _ = g, cancel"

# Each @ is a block, and each # a new label's number. With each is how its blocks may be left.
LOOP = ["break", "continue", "break L#", "continue L#"]
CHOICE = ["break", "break L#"]
COMPOUNDS = [
    ("if flip() {@}", []),
    ("if flip() {@} else {@}", []),
    ("L#: for flip() {@}", LOOP),
    ("L#: for { flip();@}", LOOP),
    ("L#: for ; flip(); cancel() {@}", LOOP),
    ("L#: for range 1 << 30 { if flip() { break };@}", LOOP),
    ("L#: switch { case flip():@ case flip():@}", CHOICE),
    ("L#: switch flip() { default:@ case true:@}", CHOICE),
    ("L#: switch { case flip():@ fallthrough; default:@}", CHOICE),
    ("L#: switch map[bool]any{true: 1}[flip()].(type) { case int:@ default:@}", CHOICE),
    ("L#: select { case <-ctx.Done():@ default:@}", CHOICE),
    ("L#: select { default:@ case _, _ = <-maybe():@}", CHOICE),
    ("@ L#: ;", ["goto L#"]),
    ("L#: flip();@", ["goto L#"]),
]


def draw_function(rng, number):
    labels = itertools.count()
    room = STATEMENTS

    def statement(exits, may_assign):
        nonlocal room
        room -= 1
        kind = rng.choices(["use", "ending", "assignment", "compound", "inner", "literal"], [6, 4, 3, 6, 1, 1])[0]
        if kind == "ending":
            return rng.choice(ENDINGS)
        if kind == "assignment" and may_assign:
            return rng.choice(ASSIGNMENTS)
        if kind == "compound" and room > 0:
            text, own_exits = rng.choice(COMPOUNDS)
            label = str(next(labels))
            exits = exits + [way.replace("#", label) for way in own_exits]
            text = re.sub("@", lambda _: block(exits, may_assign), text.replace("#", label))
            return text if re.search(rf" L{label}\n", text) else text.replace(f"L{label}: ", "")
        if kind == "inner" and room > 0:
            return f"{{ {DECLARATIONS};{block(exits, True)}}}"
        if kind == "literal" and room > 0:
            # The flip keeps the code after it alive, even if the literal never returns.
            return f"if flip() {{ func() {{ defer checkpoint()();{block([], False)}}}() }}"
        return rng.choice(USES)

    def block(exits, may_assign):
        lines = [statement(exits, may_assign) for _ in range(rng.randint(1, 2))]
        if rng.random() < 0.4:
            lines.append(rng.choice(["return", 'panic("on purpose")'] + exits * 2))
        return "\n" + "\n".join(lines) + "\n"

    lines = []
    while room > 0:
        lines.append(statement([], True))
    if number < RECEIVERS:
        return "\n".join([f"func F{number}(ctx context.Context) {{", DECLARATIONS, *lines, USES[0], "}"])
    # An entry point's own placeholders would stay.
    return "\n".join([f"func FEntry{number}() {{", DECLARATIONS, *lines, USES[0], "}"]).replace(USES[1], USES[0])


def value_of(number):
    return f"F{number}" if number < RECEIVERS else f"func(context.Context) {{ FEntry{number}() }}"


def run(*command):
    environment = os.environ | {"CGO_ENABLED": "0", "GOTOOLCHAIN": "local"}
    result = subprocess.run(command, cwd="module", env=environment, text=True, capture_output=True)
    assert result.returncode == 0, result.stderr[:2000]
    return result


def late_lines(depth, numbers):
    return {int(line) for line in run("./explore", str(depth), *map(str, numbers)).stdout.split()}


def main():
    rng = random.Random(int(os.environ.get("SEED", 1)))
    functions = "\n".join(draw_function(rng, number) for number in range(FUNCTIONS))
    lines = ["package main", 'import  "context"', *functions.splitlines()]
    lines = [line.replace("LINE", str(at + 1)) for at, line in enumerate(lines)]
    Path("module").mkdir()
    Path("module/go.mod").write_text("module m\n\ngo 1.22\n")
    Path("module/main.go").write_text(MAIN.replace("ALL", ", ".join(map(value_of, range(FUNCTIONS)))))
    Path("module/drawn.go").write_text("\n".join(lines) + "\n")

    options = ["--out", "../patches", "--target", "m.slow*", "--entry", "m.explore", "--stage-size", "100000"]
    options += ["--entry", "m.FEntry*", "--entry-context"]
    planned = run(os.environ["PROGRAM"], ".", *options)
    warning = r"m\.F(?:Entry)?(\d+) passes on its context at drawn\.go:(\d+), after it has ended"
    warned = {int(line): number for number, line in re.findall(warning, planned.stderr)}
    assert len(warned) == len(planned.stderr.splitlines()), planned.stderr[:2000]
    run("patch", "-s", "-p1", "-i", "../patches/stage-001.patch")
    run("go", "build", "-gcflags=-N -l", "-o", "explore", ".")
    late = late_lines(12, range(FUNCTIONS))
    late |= late_lines(18, {number for line, number in warned.items() if line not in late})
    assert FUNCTIONS / 2 < len(late) < functions.count("LINE") * 0.7, "the functions are too one-sided"

    for problem, wrong in [("got no warning", late - set(warned)), ("got a needless warning", set(warned) - late)]:
        for line in sorted(wrong)[:3]:
            first = max(at for at in range(line) if lines[at].startswith("func F"))
            print(f"line {line} {problem}:", "\n".join(lines[first:]).split("\nfunc F")[0], sep="\n")
        assert not wrong, f"{len(wrong)} lines {problem}"


main()
