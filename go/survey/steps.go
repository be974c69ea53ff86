package survey

import (
	"go/ast"
	"slices"
)

// A step is one thing that a function does: a call, a receive, an assignment or a test. An empty one is
// where paths meet.
type step struct {
	call       *ast.CallExpr
	isDeferred bool
	fate       fate
	channel    ast.Expr
	awaited    ast.Expr // the context that AfterFunc waits for
	writes     []write
	test       *test
	choice     ast.Stmt // the if or the switch that ends here
	closes     ast.Node // a statement whose variables nothing can use from here on

	next      []*step // in the same function or literal
	literals  []*step // the first steps of those that are written, called or passed here
	postponed *postponed
	previous  []*step // even in another literal
	exit      *step   // the last step of the function or literal that it's in

	// Only an exit has these.
	function     ast.Node
	first        *step
	hasPostponed bool
	around       *step // where its literal is written
	returnsTo    []*step
	outerWrites  map[cell]bool // the cells around its literal that this writes
}

func (s *step) onward() []*step { return slices.Concat(s.next, s.literals) }

// stepsFrom returns some steps, and all that follow in the same function or literal.
func stepsFrom(starts ...*step) []*step {
	return reach(starts, func(s *step) []*step { return s.next })
}

// stepsOf returns the steps that can happen in a function and its literals, beginning with its first.
func (s *fileSurveyor) stepsOf(f *function) []*step {
	if s.steps[f] == nil {
		t := s.newTracer()
		first := t.traceBody(f.node)
		t.linkLiterals()
		s.steps[f] = t.withDeadCode(reach([]*step{first}, (*step).onward))
		for _, at := range s.steps[f] {
			onward := at.onward()
			if len(at.outerWrites) > 0 {
				onward = at.returnsTo
			}
			for _, next := range onward {
				next.previous = append(next.previous, at)
			}
		}
	}
	return s.steps[f]
}
