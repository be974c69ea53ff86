package survey

import (
	"go/ast"
	"slices"
)

// postponed is work that only runs once its function has reached its exit.
type postponed struct {
	function ast.Expr
	starts   []*step // if that's a literal
}

// linkLiterals finds where each literal may run: where it's written, and where it's called or passed.
func (t *tracer) linkLiterals() {
	for _, s := range t.calls {
		if s.isDeferred {
			s.postpone(postponed{s.call.Fun, t.literalsIn(s.call.Fun)})
			s.postpone(postponed{nil, t.literalsIn(s.call.Args...)})
		} else {
			s.run(slices.Concat(t.literalsIn(s.call.Fun), t.literalsIn(s.call.Args...)))
		}
	}
	for _, first := range t.firstOf {
		if first.exit.returnsTo == nil {
			first.exit.returnsTo = first.exit.around.next
		}
	}
}

// literalsIn returns the first steps of the literals that some values may be.
func (t *tracer) literalsIn(values ...ast.Expr) (firsts []*step) {
	for _, value := range values {
		if literal, ok := ast.Unparen(value).(*ast.FuncLit); ok {
			firsts = append(firsts, t.firstOf[literal])
		}
		firsts = append(firsts, t.literalIn[cellOf(t.info, value)]...)
	}
	return firsts
}

func (s *step) run(literals []*step) {
	s.literals = literals
	for _, first := range literals {
		first.exit.returnsTo = append(first.exit.returnsTo, s.next...)
	}
}

func (s *step) postpone(work postponed) {
	s.postponed, s.exit.hasPostponed = append(s.postponed, work), true
	for _, start := range work.starts {
		start.previous = append(start.previous, s.exit)
		start.exit.returnsTo = append(start.exit.returnsTo, s.exit)
	}
}
