#!/usr/bin/env python3
"""Runs generated functions along every path, to see where a plan passes a context that has ended.

The warnings have to name just the lines at which some run of the patched program passed one. So the
judge of what can lead to what is Go itself. The contexts are fakes, which end only as README.md says
that a function's own code shows it. The last functions are entry points, which make their own context.
Set SEED to draw other functions.
"""
from drawing import CHOICE, LOOP, Grammar, draw_body, judge_warnings, seeded

RECEIVERS = 1500
FUNCTIONS = RECEIVERS + 500

MAIN = """package main
import  ("context"; "testing")

type fake struct {
	context.Context
	parent   *fake
	hasEnded bool
}
var made []*fake
func fresh() context.Context { made = append(made, &fake{}); return made[len(made)-1] }
func derive(c context.Context) context.Context {
	d := fresh().(*fake)
	if parent, ok := c.(*fake); ok { d.parent, d.hasEnded = parent, parent.hasEnded }
	return d
}
func (c *fake) end() {
	c.hasEnded = true
	for _, other := range made { if other.parent == c { other.end() } }
}
type group struct{ Wait func() }
func start(c context.Context) (context.Context, func()) { d := derive(c); return d, d.(*fake).end }
func gather(c context.Context) (*group, context.Context) { d, end := start(c); return &group{end}, d }

// A context may turn out to be done whenever it's asked, and is sure to be if it's waited for.
var isWaiting bool
func (c *fake) Done() <-chan struct{} {
	if !isWaiting && !flip() { return nil }
	isWaiting = false
	c.end()
	return closed()
}
func (c *fake) Err() error {
	if c.hasEnded = flip(); !c.hasEnded { return nil }
	c.end()
	return context.Canceled
}

// As in Go's own tests, the context ends just before the cleanups run, last first.
type test struct {
	testing.TB
	context  context.Context
	cleanups []func()
}
func newTest() testing.TB { return &test{context: fresh()} }
func (t *test) Context() context.Context { return t.context }
func (t *test) Cleanup(f func()) { t.cleanups = append(t.cleanups, f) }
func finish(t testing.TB) {
	t.Context().(*fake).end()
	for _, f := range t.(*test).cleanups { defer f() }
}

// What ends inside a literal doesn't count outside it, so this returns a function that undoes it.
func checkpoint() func() {
	var live []*fake
	for _, c := range made { if !c.hasEnded { live = append(live, c) } }
	return func() { for _, c := range live { c.hasEnded = false } }
}

func slow(line int) { slowWith(context.TODO(), line) }
func slowWith(c context.Context, line int) { if c.(*fake).hasEnded { note(line) } }
"""

# A literal also counts where it's written, so it has a plain call beside it.
USES = ["slow(LINE)", "slowWith(context.TODO(), LINE)"] * 2 + [
    "slow(LINE); defer slow(LINE)",
    "slow(LINE); defer func() { slow(LINE) }()",
    "slow(LINE); t.Cleanup(func() { slow(LINE) })",
]
ENDINGS = [
    "cancel()",
    "stop()",
    "g.Wait()",
    "isWaiting = true; <-ctx.Done()",
    "{ isWaiting = true; done := root.Done(); <-done }",
    "defer cancel()",
    "defer stop()",
    "t.Cleanup(cancel)",
]
ASSIGNMENTS = [
    "ctx, cancel = start(fresh())",
    "ctx, cancel = start(ctx)",
    "g, ctx = gather(ctx)",
    "ctx = derive(ctx)",
    "ctx = fresh()",
    "cancel = func() {}",
    "ctx = derive(derive(root))",
    "ctx = derive(context.WithoutCancel(ctx))",
    "ctx, cancel = start(t.Context())",
    "root, stop = ctx, cancel",
]
DECLARATIONS = "g, ctx := gather(root); ctx, cancel := start(ctx); _, _ = g, cancel"

GRAMMAR = Grammar(
    USES,
    ENDINGS,
    ASSIGNMENTS,
    [
        ("L#: for ; flip(); cancel() {@}", LOOP),
        ("L#: select { case <-ctx.Done():@ default:@}", CHOICE),
        ("if ctx.Err() != nil {@}", []),
        ("if err := ctx.Err(); err == nil {@} else {@}", []),
    ],
    DECLARATIONS,
    literal_start="defer checkpoint()(); t := newTest(); defer finish(t)",
    literals_assign=False,
)


def draw_function(rng, number):
    body = f"root, stop := start(fresh()); _ = stop; {DECLARATIONS}\n{draw_body(rng, GRAMMAR)}"
    if number < RECEIVERS:
        return f"func F{number}(ctx context.Context, t testing.TB) {{\n{body}\n}}"
    # An entry point's own placeholders would stay.
    return f"func FEntry{number}(t testing.TB) {{\n{body}\n}}".replace(USES[1], USES[0])


def call_of(number):
    call = f"F{number}(fresh(), t)" if number < RECEIVERS else f"FEntry{number}(t)"
    return f"made = nil; t := newTest(); defer finish(t); {call}"


def main():
    rng = seeded()
    judge_warnings(
        MAIN,
        'import  ("context"; "testing")',
        [draw_function(rng, number) for number in range(FUNCTIONS)],
        [call_of(number) for number in range(FUNCTIONS)],
        r"m\.F(?:Entry)?(\d+) passes on its context at drawn\.go:(\d+), after it has ended",
        ["--entry", "m.FEntry*", "--entry-context"],
    )


main()
