package survey

import (
	"go/ast"
	"slices"
)

// A step is one thing that a function does: a call, a receive, an assignment or a test. An empty one is
// where paths meet.
type step struct {
	call       *ast.CallExpr
	isDeferred bool
	fate       fate
	channel    ast.Expr
	awaited    ast.Expr // the context that AfterFunc waits for
	writes     []write
	test       *test
	choice     ast.Stmt // the if or the switch that ends here
	closes     ast.Node // a statement whose variables nothing can use from here on

	next      []*step // in the same function or literal
	literals  []*step // the first steps of those that are written, called or passed here
	postponed *postponed
	previous  []*step // even in another literal
	body      *body   // the function or literal that it's in
}

// A body is the steps of one function or literal, from its first to its exit.
type body struct {
	function     ast.Node
	first, exit  *step
	hasPostponed bool

	// Only a literal has these.
	around      *step // where it's written
	returnsTo   []*step
	outerWrites map[cell]bool // the cells around it that it writes
}

func (s *step) isExit() bool { return s == s.body.exit }

// onward returns the steps that s leads on to, or into. An exit has none.
func (s *step) onward() []*step {
	if s.literals == nil {
		return s.next
	}
	return slices.Concat(s.next, s.literals)
}

// successors returns the steps that facts go to from s. They only come back out of a literal if it writes
// something around it, since the rest go past it by way of the step that runs it.
func (s *step) successors() []*step {
	if s.isExit() && len(s.body.outerWrites) > 0 {
		return s.body.returnsTo
	}
	return s.onward()
}

// passesOn reports whether a fact about c gets past s. At an exit, only one about such a write does.
func (s *step) passesOn(c cell) bool { return !s.isExit() || s.body.outerWrites[c] }

// stepsFrom returns some steps, and all that follow in the same function or literal.
func stepsFrom(starts ...*step) []*step {
	return reach(starts, func(s *step) []*step { return s.next })
}

// stepsOf returns the steps that can happen in a function and its literals, beginning with its first.
func (s *fileSurveyor) stepsOf(f *function) []*step {
	if s.steps[f] == nil {
		t := s.newTracer()
		first := t.traceBody(f.node)
		t.linkLiterals()
		s.steps[f] = t.withDeadCode(reach([]*step{first}, (*step).onward))
		for _, at := range s.steps[f] {
			for _, next := range at.successors() {
				next.previous = append(next.previous, at)
			}
		}
	}
	return s.steps[f]
}

// bodyOf returns the literal around s that declares a cell, or else the whole function.
func (s *step) bodyOf(c cell) *body {
	found := s.body
	for found.around != nil && !spans(found.function, c.at) {
		found = found.around.body
	}
	return found
}

// noteWrite tells each literal between s and a cell's declaration that it writes that cell.
func (s *step) noteWrite(c cell) {
	for in, last := s.body, s.bodyOf(c); in != last; in = in.around.body {
		in.outerWrites[c] = true
	}
}
