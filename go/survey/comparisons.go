package survey

import (
	"go/ast"
	"go/token"
	"go/types"
)

// comparedBy returns the values that a node compares. A context can only be an operand of == or !=.
func comparedBy(node ast.Node) []ast.Expr {
	switch node := node.(type) {
	case *ast.BinaryExpr:
		return []ast.Expr{node.X, node.Y}
	case *ast.SwitchStmt:
		return []ast.Expr{node.Tag}
	case *ast.CaseClause:
		return node.List
	}
	return nil
}

// A usage is what a declaration does with one of its local variables.
type usage struct {
	name          string
	placeholders  []*ast.CallExpr // those that are put straight into it
	hasOtherValue bool
	isCompared    bool
	isRead        bool // in any other way
}

// settleComparisons passes over each placeholder in a declaration that's compared, or that's put
// straight into a local variable that's only ever compared.
func (w *walk) settleComparisons(declaration ast.Node) {
	usages := map[token.Pos]*usage{}
	isCounted := map[*ast.Ident]bool{}
	// For anything but a local variable, this returns a usage that isn't kept.
	count := func(value ast.Expr) *usage {
		name, ok := ast.Unparen(value).(*ast.Ident)
		if !ok || w.local(name) == nil {
			return &usage{}
		}
		spot := w.local(name)[0]
		if usages[spot] == nil {
			usages[spot] = &usage{name: name.Name}
		}
		isCounted[name] = true
		return usages[spot]
	}
	put := func(targets, values []ast.Expr) {
		for i, target := range targets {
			use := count(target)
			if values == nil {
				continue
			}
			if call, ok := ast.Unparen(nth(values, i)).(*ast.CallExpr); ok && w.isPlaceholder(call) {
				use.placeholders = append(use.placeholders, call)
			} else {
				use.hasOtherValue = true
			}
		}
	}
	isContextName := map[string]bool{}
	sign := func(signature *types.Signature, results *ast.FieldList) {
		if carrier := w.kind.carrierOf(signature); carrier != nil {
			isContextName[carrier.variable.Name()] = true
		}
		if results != nil {
			for _, field := range results.List {
				for _, name := range field.Names {
					count(name).isRead = true // It's returned.
				}
			}
		}
	}

	for node := range ast.Preorder(declaration) {
		for _, value := range comparedBy(node) {
			count(value).isCompared = true
			if call, ok := ast.Unparen(value).(*ast.CallExpr); ok {
				w.isSettled[call] = true
			}
		}
		switch node := node.(type) {
		case *ast.FuncDecl:
			sign(w.info.Defs[node.Name].(*types.Func).Signature(), node.Type.Results)
		case *ast.FuncLit:
			sign(w.info.TypeOf(node).(*types.Signature), node.Type.Results)
		case *ast.AssignStmt:
			put(node.Lhs, node.Rhs)
		case *ast.ValueSpec:
			put(namesOf(node), node.Values)
		case *ast.Ident:
			if !isCounted[node] && w.info.Uses[node] != nil {
				count(node).isRead = true
			} else if !isCounted[node] {
				count(node).hasOtherValue = true // It's a parameter, or a range declares it.
			}
		}
	}

	for spot, use := range usages {
		// The plan passes a function's context, or an inner one of that name, which is another use. But an
		// inner one that holds only placeholders is no loss, so it's never passed.
		mayBePassed := isContextName[use.name] && use.hasOtherValue
		if use.isCompared && !use.isRead && !mayBePassed {
			for _, placeholder := range use.placeholders {
				w.isSettled[placeholder], w.keepsPlaceholder[spot] = true, true
			}
		}
	}
}
