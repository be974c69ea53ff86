package survey

import (
	"go/ast"
	"go/types"
	"slices"
)

// isDefault reports whether a placeholder only stands in for a variable when that's nil. Either it
// runs just then, or it's assigned to something that may get the variable in its place.
func (r *nilReader) isDefault(variable *types.Var, placeholder *ast.CallExpr) bool {
	own, held, to := cell{at: variable.Pos()}, r.at(variable, placeholder), r.assignedTo[placeholder]
	mayGetIt := to == own || slices.ContainsFunc(r.valuesOf[to], func(value ast.Expr) bool { return r.isMentioned(own, value) })
	return held == aNil || held&aNil != 0 && mayGetIt || to == own && r.isAskedAbout(own, placeholder)
}

// hasDefault reports whether an if or a switch looks at a variable, and then gives it a placeholder.
func (r *nilReader) hasDefault(choice ast.Stmt, c cell) bool {
	return slices.ContainsFunc(r.valuesOf[c], func(value ast.Expr) bool {
		call, ok := value.(*ast.CallExpr)
		return ok && r.isPlaceholder(call) && spans(choice, call.Pos()) && r.asks(choice, c, call)
	})
}

// isAskedAbout reports whether an if or a switch around a call looks at a variable in any way, since
// a helper may be testing it for nil.
func (r *nilReader) isAskedAbout(c cell, call *ast.CallExpr) (isAsked bool) {
	ast.Inspect(r.holder.node, func(node ast.Node) bool {
		if node == nil || !spans(node, call.Pos()) {
			return false
		}
		isAsked = isAsked || r.asks(node, c, call)
		return true
	})
	return isAsked
}

// asks reports whether node is an if or a switch that looks at a variable on its way to a call in it.
func (r *nilReader) asks(node ast.Node, c cell, call *ast.CallExpr) bool {
	var head []ast.Node
	switch node := node.(type) {
	case *ast.IfStmt:
		head = []ast.Node{node.Init, node.Cond}
	case *ast.SwitchStmt:
		head = []ast.Node{node.Init, node.Tag}
		for _, clause := range node.Body.List {
			if spans(clause, call.Pos()) {
				for _, value := range clause.(*ast.CaseClause).List {
					head = append(head, value)
				}
			}
		}
	case *ast.TypeSwitchStmt:
		head = []ast.Node{node.Init, node.Assign}
	}
	return slices.ContainsFunc(head, func(part ast.Node) bool {
		return part != nil && !spans(part, call.Pos()) && r.isMentioned(c, part)
	})
}

func (s *fileSurveyor) isMentioned(c cell, code ast.Node) bool {
	return hasPart(code, func(value ast.Expr) bool { return s.cellOf(value) == c })
}
