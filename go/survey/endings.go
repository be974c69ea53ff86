package survey

import (
	"go/ast"
	"go/types"
	"slices"
	"strings"
)

// An endingReader follows one context variable through a function, to see where the function's own
// code shows that it has ended. The variable may be a request, which stands for its context.
type endingReader struct {
	*fileSurveyor
	variable  types.Object
	isRequest bool
	steps     []*step
	// An entry point's variable doesn't.
	replacesPlaceholders bool
}

// hasEnded reports whether the context that the plan would pass at a call may have ended by then.
func (s *fileSurveyor) hasEnded(holder *function, call *ast.CallExpr) bool {
	passed := s.passedAt(holder, call)
	return passed != nil && s.isLate(holder, passed, call)
}

// isLate reports whether one of holder's variables may have ended by the time of a call.
func (s *fileSurveyor) isLate(holder *function, passed types.Object, call *ast.CallExpr) bool {
	if s.lateCalls[passed] == nil {
		s.lateCalls[passed] = endingReader{
			fileSurveyor: s, variable: passed, steps: s.stepsOf(holder),
			isRequest: holder.HasContext && holder.carrier.isRequest, replacesPlaceholders: holder.HasContext,
		}.findLateCalls()
	}
	return s.lateCalls[passed][call]
}

// findLateCalls returns the calls that an ending leads to. A placeholder that's an argument goes with
// the call that it's given to.
func (r endingReader) findLateCalls() map[*ast.CallExpr]bool {
	isLate := map[*ast.CallExpr]bool{}
	mark := func(call *ast.CallExpr) {
		isLate[call] = true
		for _, argument := range call.Args {
			if inner, ok := ast.Unparen(argument).(*ast.CallExpr); ok && r.isPlaceholder(inner) {
				isLate[inner] = true
			}
		}
	}
	endings := r.findEndings()
	if endings == nil {
		return isLate
	}
	var ended, exits []*step
	for _, s := range endings {
		ended, exits = append(ended, s.next...), append(exits, s.exit)
	}

	// A deferred call is given the context at once, so any ending of that context that follows counts.
	for _, s := range reach(endings, r.sinceAssigned) {
		if s.isDeferred {
			mark(s.call)
		}
	}
	// A deferred literal only reads the variable at the exit, so just the last context's endings count.
	isLast := map[*step]bool{}
	for _, s := range reach(exits, r.sinceAssigned) {
		isLast[s] = true
	}
	lastEndings := slices.DeleteFunc(endings, func(s *step) bool { return !isLast[s] })
	for _, s := range reach(lastEndings, before) {
		if s.isDeferred {
			ended = append(ended, s.postponed[0].starts...)
		}
	}

	for _, s := range reach(ended, r.untilAssigned) {
		if s.call != nil {
			mark(s.call)
		}
	}
	return isLate
}

func (r endingReader) untilAssigned(s *step) []*step {
	if slices.ContainsFunc(s.targets, r.isVariable) {
		return nil
	}
	return slices.Concat(s.next, s.literals)
}

func (r endingReader) sinceAssigned(s *step) []*step {
	if slices.ContainsFunc(s.targets, r.isVariable) {
		return nil
	}
	return before(s)
}

// before returns the steps that lead to s in its own function or literal.
func before(s *step) []*step {
	return slices.DeleteFunc(slices.Clone(s.previous), func(other *step) bool { return other.exit != s.exit })
}

// findEndings returns the steps that end the context, or show that it has ended.
func (r endingReader) findEndings() (endings []*step) {
	for _, s := range r.steps {
		if r.isContext(receiverOf(s.channel, "Done")) {
			endings = append(endings, s)
		}
		isReturned := len(s.values) == 1 && slices.ContainsFunc(s.targets, r.isVariable)
		for i, target := range s.targets {
			switch {
			case s.values == nil || r.isVariable(target):
			case isReturned:
				for _, later := range r.whileTied(s, target) {
					if later.call != nil && !later.isDeferred && r.endsBy(later.call, target) {
						endings = append(endings, later)
					}
				}
			case r.isRequest && r.isContext(nth(s.values, i)):
				for _, later := range r.whileTied(s, target) {
					if r.isSame(receiverOf(later.channel, "Done"), target) {
						endings = append(endings, later)
					}
				}
			}
		}
	}
	return endings
}

// whileTied returns the steps after an assignment at which other still belongs to the context. It goes
// on belonging to one that's derived from it.
func (r endingReader) whileTied(assignment *step, other ast.Expr) []*step {
	var from []*step
	for s := assignment; s != nil; s = s.exit.around { // A literal may assign for the code around it.
		from = append(from, s.next...)
	}
	return reach(from, func(s *step) []*step {
		for i, target := range s.targets {
			isReplaced := r.isVariable(target) && (s.values == nil || !r.isDerived(nth(s.values, i)))
			if isReplaced || r.isSame(target, other) || r.isSame(target, wholeOf(other)) {
				return nil
			}
		}
		onward := s.onward()
		if s.hasPostponed {
			for _, other := range r.steps {
				if other.isDeferred && other.exit == s {
					onward = append(onward, other.postponed[0].starts...)
				}
			}
		}
		return onward
	})
}

// isDerived reports whether a value is made from the variable, or from a placeholder that it may replace.
func (r endingReader) isDerived(value ast.Expr) (isDerived bool) {
	ast.Inspect(value, func(node ast.Node) bool {
		switch node := node.(type) {
		case *ast.Ident:
			isDerived = isDerived || r.isVariable(node)
		case *ast.CallExpr:
			isDerived = isDerived || r.replacesPlaceholders && r.isPlaceholder(node)
			return !r.isCallTo(node, "context", "WithoutCancel")
		}
		return true
	})
	return isDerived
}

// endsBy reports whether a call waits for a value that was returned with the context, or cancels by it.
func (r endingReader) endsBy(call *ast.CallExpr, returned ast.Expr) bool {
	if !r.isSame(call.Fun, returned) {
		return r.isSame(receiverOf(call, "Wait"), returned)
	}
	signature, ok := r.info.TypeOf(call.Fun).Underlying().(*types.Signature)
	return ok && areErrors(signature.Params()) && areErrors(signature.Results()) ||
		strings.Contains(strings.ToLower(types.ExprString(returned)), "cancel")
}

// isVariable goes by the position too, since a type switch declares a variable for each clause.
func (r endingReader) isVariable(value ast.Expr) bool {
	name, ok := ast.Unparen(value).(*ast.Ident)
	return ok && (name.Pos() == r.variable.Pos() || r.info.Uses[name] == r.variable)
}

func (r endingReader) isContext(value ast.Expr) bool {
	if r.isRequest {
		value = receiverOf(value, "Context")
	}
	return r.isVariable(value)
}

// isSame reports whether two expressions name one variable, or one part of it.
func (r endingReader) isSame(a, b ast.Expr) bool {
	first, second := wholeOf(a), wholeOf(b)
	return first != nil && second != nil && r.info.ObjectOf(first) == r.info.ObjectOf(second) &&
		types.ExprString(ast.Unparen(a)) == types.ExprString(ast.Unparen(b))
}

// receiverOf returns x if value is a call of x's method, and otherwise nil.
func receiverOf(value ast.Expr, method string) ast.Expr {
	if call, ok := ast.Unparen(value).(*ast.CallExpr); ok {
		if name, selector := calledName(call); selector != nil && name.Name == method {
			return selector.X
		}
	}
	return nil
}

func areErrors(list *types.Tuple) bool {
	for variable := range list.Variables() {
		if !isError(variable.Type()) {
			return false
		}
	}
	return true
}
