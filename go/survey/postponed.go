package survey

import (
	"go/ast"
	"slices"
)

// A phase is when something happens. Those that follow a function's exit are in the order that they run.
type phase int

const (
	never phase = iota
	already
	withDefers
	withParallelSubtests
	beforeCleanups // t.Context() ends here
	withCleanups
)

// postponed is work that only runs once its function has reached its exit.
type postponed struct {
	when     phase
	function ast.Expr
	starts   []*step       // where it goes on, if that's in a literal
	call     *ast.CallExpr // if it's deferred
}

// linkLiterals finds where each literal may run: where it's written, and where it's called or passed.
func (t *tracer) linkLiterals() {
	for _, s := range t.calls {
		var last ast.Expr
		if s.call.Args != nil {
			last = s.call.Args[len(s.call.Args)-1]
		}
		called, passed := t.literalsIn(s.call.Fun), t.literalsIn(s.call.Args...)
		switch {
		case t.isCallTo(s.call, "context", "AfterFunc"):
			s.literals = []*step{{awaited: s.call.Args[0], literals: passed, body: s.body}}
		case t.isCallTo(s.call, "testing", "Cleanup"):
			s.postponeFor(t.cellOf(receiverOf(s.call, "Cleanup")), &postponed{when: withCleanups, function: last, starts: passed})
		case s.isDeferred:
			s.postpone(&postponed{withDefers, s.call.Fun, slices.Concat(called, passed), s.call})
		case t.isCallTo(s.call, "testing", "Run"):
			pauses := slices.DeleteFunc(stepsFrom(passed...), func(s *step) bool {
				return s.call == nil || !t.isCallTo(s.call, "testing", "Parallel")
			})
			if len(pauses) > 0 {
				s.postponeFor(t.cellOf(receiverOf(s.call, "Run")), &postponed{when: withParallelSubtests, starts: pauses})
			}
			fallthrough
		default:
			if slices.ContainsFunc(called, t.unwindsCaller) {
				s.next = append(s.next, &step{fate: unwinds, next: []*step{s.body.exit}, body: s.body})
			}
			s.run(slices.Concat(called, passed))
		}
	}
	for _, first := range t.firstOf {
		if first.body.returnsTo == nil {
			first.body.returnsTo = first.body.around.next
		}
	}
}

// unwindsCaller reports whether a literal's code shows that it may panic.
func (t *tracer) unwindsCaller(first *step) bool {
	body := stepsFrom(first)
	return slices.ContainsFunc(body, func(s *step) bool { return s.fate == unwinds }) &&
		!slices.ContainsFunc(body, func(s *step) bool { return s.isDeferred && t.recovers(s.call) })
}

// literalsIn returns the first steps of the literals that some values may be.
func (t *tracer) literalsIn(values ...ast.Expr) (firsts []*step) {
	for _, value := range values {
		if literal, ok := ast.Unparen(value).(*ast.FuncLit); ok {
			firsts = append(firsts, t.firstOf[literal])
		}
		firsts = append(firsts, t.literalIn[t.cellOf(value)]...)
	}
	return firsts
}

func (s *step) run(literals []*step) {
	s.literals = literals
	for _, first := range literals {
		s.resumeAfter(first.body, s.next...)
	}
}

// resumeAfter takes a literal that s runs, and the steps that then see what it has written.
func (s *step) resumeAfter(literal *body, next ...*step) {
	literal.returnsTo = append(literal.returnsTo, next...)
	for c := range literal.outerWrites {
		s.noteWrite(c)
	}
}

// postpone gives some work a step of its own, after s and what s has postponed before.
func (s *step) postpone(work *postponed) {
	for s.postpones() != nil {
		s = s.next[0]
	}
	s.next, s.body.hasPostponed = []*step{{postponed: work, next: s.next, body: s.body}}, true
	for _, start := range work.starts {
		start.previous = append(start.previous, s.body.exit)
		s.resumeAfter(start.body, s.body.exit)
	}
}

// postpones returns the work whose step comes next, if any does.
func (s *step) postpones() *postponed {
	if len(s.next) != 1 {
		return nil
	}
	return s.next[0].postponed
}

// postponeFor has work wait for the function that a test belongs to, and for each literal in between.
func (s *step) postponeFor(test cell, work *postponed) {
	last := s.bodyOf(test)
	for ; s.body != last; s = s.body.around {
		s.postpone(work)
	}
	s.postpone(work)
}
