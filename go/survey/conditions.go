package survey

import (
	"go/ast"
	"go/constant"
	"go/token"
	"go/types"
	"slices"
)

// A test is what's known on one branch of a condition: whether left equals right, or has it as its type.
// If there's no right, it's whether left is true.
type test struct {
	left, right ast.Expr
	holds       bool
}

// traceCondition returns the steps that are reached if a condition is true, and if it's false.
func (t *tracer) traceCondition(condition ast.Expr) (yes, no *step) {
	switch condition := ast.Unparen(condition).(type) {
	case *ast.UnaryExpr:
		if condition.Op == token.NOT {
			no, yes = t.traceCondition(condition.X)
			return yes, no
		}
	case *ast.BinaryExpr:
		var early *step
		switch condition.Op {
		case token.LAND:
			t.at, early = t.traceCondition(condition.X)
			yes, no = t.traceCondition(condition.Y)
			return yes, t.meet(early, no)
		case token.LOR:
			early, t.at = t.traceCondition(condition.X)
			yes, no = t.traceCondition(condition.Y)
			return t.meet(early, yes), no
		case token.EQL:
			t.traceParts(condition)
			return t.fork(condition.X, condition.Y)
		case token.NEQ:
			t.traceParts(condition)
			no, yes = t.fork(condition.X, condition.Y)
			return yes, no
		}
	}
	t.trace(condition)
	return t.fork(condition, nil)
}

// fork adds both branches of a test. A constant or a nil goes on the right.
func (t *tracer) fork(left, right ast.Expr) (yes, no *step) {
	if first := t.info.Types[left]; right != nil && (first.IsNil() || first.Value != nil) {
		left, right = right, left
	}
	holds := true
	if value := t.info.Types[right].Value; value != nil && value.Kind() == constant.Bool {
		right, holds = nil, constant.BoolVal(value)
	}
	before := t.at
	yes = t.add(&step{test: &test{left, right, holds}})
	t.at = before
	return yes, t.add(&step{test: &test{left, right, !holds}})
}

func (t *tracer) meet(first, second *step) *step {
	t.at = first
	second.next = append(second.next, t.add(&step{}))
	return t.at
}

// A verdict is what a branch says of an outcome, which is an error, or a bool that's true for success.
type verdict int

const (
	unasked verdict = iota
	succeeded
	failed
	undecided // as under err != io.EOF
	suspected // as under isMissing(err) or code(err) == 404
)

func (t *test) verdict(info *types.Info, isOutcome func(ast.Expr) bool) verdict {
	choose := func(yes, no verdict) verdict {
		if t.holds {
			return yes
		}
		return no
	}
	right := info.Types[t.right]
	isZero := right.IsNil() || right.Value != nil && slices.Contains([]string{`0`, `""`}, right.Value.String())
	switch {
	case !hasPart(t.left, isOutcome) && !hasPart(t.right, isOutcome):
		return unasked
	case isOutcome(t.left) && t.right == nil, isOutcome(t.left) && isZero:
		return choose(succeeded, failed)
	case isOutcome(t.left) || isOutcome(t.right):
		return choose(failed, undecided)
	case isZero:
		return choose(unasked, suspected)
	}
	return choose(suspected, unasked)
}
