package survey

import (
	"go/ast"
	"go/token"
	"go/types"
)

// callbackSpot returns the spot of an expression that may be a callback, or a local variable that
// holds one. A field, an element or a result has none.
func (w *walk) callbackSpot(value ast.Expr) []token.Pos {
	switch value := ast.Unparen(value).(type) {
	case *ast.FuncLit:
		return []token.Pos{value.Pos()}
	case *ast.TypeAssertExpr:
		return w.callbackSpot(value.X)
	case *ast.CallExpr:
		if w.isConversion(value) {
			return w.callbackSpot(value.Args[0])
		}
	case *ast.Ident:
		if variable := w.local(value); variable != nil {
			return variable
		}
	}
	name, _ := nameIn(value)
	named := w.functionNamed(name)
	// A method value whose context is its receiver has no parameter left for one.
	if named == nil || !named.HasContext || w.kind.carrierOf(w.info.TypeOf(value).(*types.Signature)) == nil {
		return nil
	}
	w.callbacks.give(name.Pos(), named)
	return []token.Pos{name.Pos()}
}
