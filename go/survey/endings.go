package survey

import (
	"go/ast"
	"go/types"
	"slices"
	"strings"
)

// An endingReader follows one context variable through a function, to see where the function's own
// code shows that it has ended. The variable may be a request, which stands for its context.
type endingReader struct {
	*fileSurveyor
	variable  types.Object
	isRequest bool
	steps     []*step
}

// hasEnded reports whether the context that the plan would pass at a call may have ended by then.
func (s *fileSurveyor) hasEnded(holder *function, call *ast.CallExpr) bool {
	passed := s.passedAt(holder, call)
	if passed == nil {
		return false
	}
	if s.steps[holder] == nil {
		s.steps[holder] = stepsOf(s.info, holder.node)
	}
	if s.lateCalls[passed] == nil {
		s.lateCalls[passed] = endingReader{s, passed, holder.carrier.isRequest, s.steps[holder]}.findLateCalls()
	}
	return s.lateCalls[passed][call]
}

// findLateCalls returns the calls that an ending leads to. A placeholder that's an argument goes with
// the call that it's given to.
func (r endingReader) findLateCalls() map[*ast.CallExpr]bool {
	isLate := map[*ast.CallExpr]bool{}
	mark := func(call *ast.CallExpr) {
		isLate[call] = true
		for _, argument := range call.Args {
			if inner, ok := ast.Unparen(argument).(*ast.CallExpr); ok && r.isPlaceholder(inner) {
				isLate[inner] = true
			}
		}
	}
	isEnding := r.findEndings()
	if len(isEnding) == 0 {
		return isLate
	}
	endingsAfter := func(s *step, onward func(*step) []*step) []*step {
		return slices.DeleteFunc(reach(s.next, onward), func(later *step) bool { return !isEnding[later] })
	}
	var ended []*step
	for _, s := range r.steps {
		if isEnding[s] {
			ended = append(ended, s.next...)
		}
		if !s.isDeferred {
			continue
		}
		// A deferred call was given the context at once, but a literal only reads the variable at the exit.
		if len(endingsAfter(s, r.untilAssigned)) > 0 {
			mark(s.call)
		}
		later := endingsAfter(s, func(s *step) []*step { return s.next })
		if slices.Contains(reach(later, r.untilAssigned), s.exit) {
			ended = append(ended, s.literals...)
		}
	}
	for _, s := range reach(ended, func(s *step) []*step { return slices.Concat(r.untilAssigned(s), s.literals) }) {
		if s.call != nil {
			mark(s.call)
		}
	}
	return isLate
}

func (r endingReader) untilAssigned(s *step) []*step {
	if slices.ContainsFunc(s.targets, r.isVariable) {
		return nil
	}
	return s.next
}

// findEndings returns the steps that end the context, or show that it has ended.
func (r endingReader) findEndings() map[*step]bool {
	isEnding := map[*step]bool{}
	for _, s := range r.steps {
		if r.isContext(receiverOf(s.channel, "Done")) {
			isEnding[s] = true
		}
		isReturned := len(s.values) == 1 && slices.ContainsFunc(s.targets, r.isVariable)
		for i, target := range s.targets {
			switch {
			case s.values == nil || r.isVariable(target):
			case isReturned:
				for _, later := range r.whileTied(s, target) {
					if later.call != nil && !later.isDeferred && r.endsBy(later.call, target) {
						isEnding[later] = true
					}
				}
			case r.isRequest && r.isContext(nth(s.values, i)):
				for _, later := range r.whileTied(s, target) {
					if r.isSame(receiverOf(later.channel, "Done"), target) {
						isEnding[later] = true
					}
				}
			}
		}
	}
	return isEnding
}

// whileTied returns the steps after an assignment at which other still belongs to the context. It goes
// on belonging to one that's derived from it.
func (r endingReader) whileTied(assignment *step, other ast.Expr) []*step {
	var from []*step
	for s := assignment; s != nil; s = s.exit.around { // A literal may assign for the code around it.
		from = append(from, s.next...)
	}
	return reach(from, func(s *step) []*step {
		for i, target := range s.targets {
			isReplaced := r.isVariable(target) && (s.values == nil || !r.isDerived(nth(s.values, i)))
			if isReplaced || r.isSame(target, other) || r.isSame(target, wholeOf(other)) {
				return nil
			}
		}
		return slices.Concat(s.next, s.literals, s.deferred)
	})
}

// isDerived reports whether a value is made from the variable, or from a placeholder that it may replace.
func (r endingReader) isDerived(value ast.Expr) (isDerived bool) {
	ast.Inspect(value, func(node ast.Node) bool {
		switch node := node.(type) {
		case *ast.Ident:
			isDerived = isDerived || r.isVariable(node)
		case *ast.CallExpr:
			isDerived = isDerived || r.isPlaceholder(node)
			return !r.isCallTo(node, "context", "WithoutCancel")
		}
		return true
	})
	return isDerived
}

// endsBy reports whether a call waits for a value that was returned with the context, or cancels by it.
func (r endingReader) endsBy(call *ast.CallExpr, returned ast.Expr) bool {
	if !r.isSame(call.Fun, returned) {
		return r.isSame(receiverOf(call, "Wait"), returned)
	}
	signature, ok := r.info.TypeOf(call.Fun).Underlying().(*types.Signature)
	return ok && areErrors(signature.Params()) && areErrors(signature.Results()) ||
		strings.Contains(strings.ToLower(types.ExprString(returned)), "cancel")
}

// isVariable goes by the position too, since a type switch declares a variable for each clause.
func (r endingReader) isVariable(value ast.Expr) bool {
	name, ok := ast.Unparen(value).(*ast.Ident)
	return ok && (name.Pos() == r.variable.Pos() || r.info.Uses[name] == r.variable)
}

func (r endingReader) isContext(value ast.Expr) bool {
	if r.isRequest {
		value = receiverOf(value, "Context")
	}
	return r.isVariable(value)
}

// isSame reports whether two expressions name one variable, or one part of it.
func (r endingReader) isSame(a, b ast.Expr) bool {
	first, second := wholeOf(a), wholeOf(b)
	return first != nil && second != nil && r.info.ObjectOf(first) == r.info.ObjectOf(second) &&
		types.ExprString(ast.Unparen(a)) == types.ExprString(ast.Unparen(b))
}

// receiverOf returns x if value is a call of x's method, and otherwise nil.
func receiverOf(value ast.Expr, method string) ast.Expr {
	if call, ok := ast.Unparen(value).(*ast.CallExpr); ok {
		if name, selector := calledName(call); selector != nil && name.Name == method {
			return selector.X
		}
	}
	return nil
}

func areErrors(list *types.Tuple) bool {
	for variable := range list.Variables() {
		if !isError(variable.Type()) {
			return false
		}
	}
	return true
}
