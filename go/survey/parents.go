package survey

import (
	"go/ast"
	"go/token"
	"go/types"
	"slices"
)

// A parentReader finds what the contexts and the requests in one function are made from.
type parentReader struct {
	*fileSurveyor
	holder *function
	// Whether req.WithContext(ctx) is made from req too, though it only ends with ctx.
	countsEveryReceiver bool
}

// contextIn returns the cell whose context a value at a step is, once the plan has been carried out. A
// request stands for its context.
func (r parentReader) contextIn(s *step, value ast.Expr) cell {
	call, isCall := ast.Unparen(value).(*ast.CallExpr)
	switch {
	case !isCall:
	case r.isCallTo(call, "net/http", "Context"):
		return r.cellOf(receiverOf(call, "Context"))
	case r.isCallTo(call, "testing", "Context"):
		return s.bodyOf(r.cellOf(receiverOf(call, "Context"))).testContext()
	case r.isPlaceholder(call) && r.holder.HasContext && !r.isDefault(r.holder, call):
		return cell{at: r.passedAt(r.holder, call).Pos()}
	}
	return r.cellOf(value)
}

// parents returns the contexts and the requests that a value is a copy of, or is made from.
func (r parentReader) parents(s *step, value ast.Expr) []cell {
	if c := r.contextIn(s, value); c != noCell {
		if whole, ok := r.info.Uses[wholeOf(value)].(*types.Var); ok && c.part != "" && r.kind.accepts(whole.Type()) {
			return []cell{c, {at: whole.Pos()}} // as in job.Context, where job embeds that
		}
		return []cell{c}
	}
	switch value := ast.Unparen(value).(type) {
	case *ast.UnaryExpr:
		if value.Op == token.AND {
			return r.parents(s, value.X)
		}
	case *ast.StarExpr:
		return r.parents(s, value.X)
	case *ast.TypeAssertExpr:
		return r.parents(s, value.X)
	case *ast.CompositeLit:
		return r.parentsAmong(s, value.Elts)
	case *ast.CallExpr:
		return r.parentsOfCall(s, value)
	}
	return nil
}

func (r parentReader) parentsOfCall(s *step, call *ast.CallExpr) []cell {
	if r.isCallTo(call, "context", "WithoutCancel") {
		return nil
	}
	found := r.parentsAmong(s, call.Args)
	if literal, ok := ast.Unparen(call.Fun).(*ast.FuncLit); ok {
		for node := range ast.Preorder(literal) {
			if returned, ok := node.(*ast.ReturnStmt); ok {
				found = append(found, r.parentsAmong(s, returned.Results)...)
			}
		}
	}
	if _, method := calledName(call); r.info.Selections[method] != nil {
		if r.countsEveryReceiver || r.kind.accepts(r.info.TypeOf(method.X)) || !slices.ContainsFunc(call.Args, r.hasContext) {
			found = append(found, r.parents(s, method.X)...)
		}
	}
	return found
}

func (r parentReader) parentsAmong(s *step, values []ast.Expr) (found []cell) {
	for _, value := range values {
		if pair, ok := value.(*ast.KeyValueExpr); ok {
			value = pair.Value
		}
		if r.hasContext(value) {
			found = append(found, r.parents(s, value)...)
		}
	}
	return found
}

func (r parentReader) hasContext(value ast.Expr) bool {
	return slices.ContainsFunc(resultsOf(r.info.TypeOf(value)), r.kind.isIn)
}
