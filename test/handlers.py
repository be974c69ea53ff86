#!/usr/bin/env python3
"""Runs generated handlers along every path, to see where a plan passes another request's context.

The warnings have to name just the lines at which some run of the patched program passed a context that
isn't made from the incoming request's. Set SEED to draw other handlers.
"""
from drawing import Grammar, draw_body, judge_warnings, seeded

FUNCTIONS = 600

MAIN = """package main
import  ("context"; "net/http")

type key int
func incoming() *http.Request { return outgoing().WithContext(context.WithValue(context.Background(), key(0), 1)) }
func outgoing() *http.Request { return must(http.NewRequest("GET", "/", nil)) }
func must(r *http.Request, _ error) *http.Request { return r }
func tag(c context.Context) context.Context { return context.WithValue(c, key(1), 1) }
func tagged(r *http.Request) *http.Request { return r.WithContext(tag(r.Context())) }
func slow(line int) { slowWith(context.TODO(), line) }
func slowWith(c context.Context, line int) { if c.Value(key(0)) == nil { note(line) } }
"""

START = "first, ctx, other := req.Context(), req.Context(), req; _, _, _ = first, ctx, other"
GRAMMAR = Grammar(
    # A literal also counts where it's written, so it has a plain call beside it.
    uses=["slow(LINE)", "slowWith(context.TODO(), LINE)"] * 2
    + ["slow(LINE); defer slow(LINE)", "slow(LINE); defer func() { slow(LINE) }()"],
    events=[
        "req, _ = http.NewRequest(req.Method, req.URL.Path, req.Body)",
        "req = &http.Request{URL: req.URL}",
        "other = outgoing()",
        "ctx = context.Background()",
        "req = other",
        "req, other = other, req",
    ],
    assignments=[
        "req = tagged(req)",
        "req = req.Clone(tag(req.Context()))",
        "req = other.WithContext(first)",
        'req = must(http.NewRequestWithContext(ctx, "GET", "/", nil))',
        "{ copied := *other; req = &copied }",
        "{ copied := new(http.Request); *copied = *req; req = copied }",
        "ctx = tag(other.Context())",
    ],
    compounds=[("if flip() { for _, req = range []*http.Request{outgoing()} { slow(LINE) } }", [])],
    declarations="req := outgoing(); _ = req",
)


def draw_handler(rng, number):
    return f"func F{number}(w http.ResponseWriter, req *http.Request) {{ {START}\n{draw_body(rng, GRAMMAR)}\n}}"


def main():
    rng = seeded()
    judge_warnings(
        MAIN,
        'import  ("context"; "net/http")',
        [draw_handler(rng, number) for number in range(FUNCTIONS)],
        [f"F{number}(nil, incoming())" for number in range(FUNCTIONS)],
        r"m\.F(\d+) passes on its request's context at drawn\.go:(\d+), after it has replaced the request",
    )


main()
