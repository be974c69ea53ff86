package survey

import (
	"go/ast"
	"go/token"
	"go/types"
)

// These answer small questions about Go's syntax. types.go has those about its types.

func spans(node ast.Node, at token.Pos) bool { return node.Pos() <= at && at < node.End() }

// hasPart reports whether some code, which may be nil, has an expression that suits.
func hasPart(code ast.Node, suits func(ast.Expr) bool) bool {
	if code == nil {
		return false
	}
	for node := range ast.Preorder(code) {
		if value, ok := node.(ast.Expr); ok && suits(value) {
			return true
		}
	}
	return false
}

// nth returns the expression that gives a list's nth value. One expression may give them all.
func nth(values []ast.Expr, n int) ast.Expr { return values[min(n, len(values)-1)] }

// wholeOf returns x for a part of it, such as x.f[i] or *x, and nil if no name holds that part.
func wholeOf(part ast.Expr) *ast.Ident {
	switch part := ast.Unparen(part).(type) {
	case *ast.Ident:
		return part
	case *ast.SelectorExpr:
		return wholeOf(part.X)
	case *ast.IndexExpr:
		return wholeOf(part.X)
	case *ast.SliceExpr:
		return wholeOf(part.X)
	case *ast.StarExpr:
		return wholeOf(part.X)
	case *ast.TypeAssertExpr:
		return wholeOf(part.X)
	case *ast.UnaryExpr:
		return wholeOf(part.X)
	}
	return nil
}

func namesOf(spec *ast.ValueSpec) (names []ast.Expr) {
	for _, name := range spec.Names {
		names = append(names, name)
	}
	return names
}

// calledName returns the identifier that a call names, as in f(), p.f(), x.m() or f[T]().
func calledName(call *ast.CallExpr) (*ast.Ident, *ast.SelectorExpr) { return nameIn(call.Fun) }

func nameIn(function ast.Expr) (*ast.Ident, *ast.SelectorExpr) {
	called := ast.Unparen(function)
	switch instance := called.(type) {
	case *ast.IndexExpr:
		called = ast.Unparen(instance.X)
	case *ast.IndexListExpr:
		called = ast.Unparen(instance.X)
	}
	if selector, ok := called.(*ast.SelectorExpr); ok {
		return selector.Sel, selector
	}
	name, _ := called.(*ast.Ident)
	return name, nil
}

// receiverOf returns x if value is a call of x's method, and otherwise nil.
func receiverOf(value ast.Expr, method string) ast.Expr {
	if call, ok := ast.Unparen(value).(*ast.CallExpr); ok {
		if name, selector := calledName(call); selector != nil && name.Name == method {
			return selector.X
		}
	}
	return nil
}

func (s *fileSurveyor) isConversion(call *ast.CallExpr) bool { return s.info.Types[call.Fun].IsType() }

func (s *fileSurveyor) isCallTo(call *ast.CallExpr, path, function string) bool {
	name, _ := calledName(call)
	return s.packageCalled(call) == path && name.Name == function
}

// packageCalled returns the import path of the function or the method that a call names, if it names one.
func (s *fileSurveyor) packageCalled(call *ast.CallExpr) string {
	name, _ := calledName(call)
	if called, ok := s.info.Uses[name].(*types.Func); ok && called.Pkg() != nil {
		return called.Pkg().Path()
	}
	return ""
}

// isSpread reports whether a call's arguments are the several results of another.
func (s *fileSurveyor) isSpread(call *ast.CallExpr) bool {
	if len(call.Args) != 1 {
		return false
	}
	_, isSeveral := s.info.TypeOf(call.Args[0]).(*types.Tuple)
	return isSeveral
}

// severalResults returns nil unless a value is a call that has several.
func (s *fileSurveyor) severalResults(value ast.Expr) (results *types.Tuple) {
	if _, isCall := ast.Unparen(value).(*ast.CallExpr); isCall {
		results, _ = s.info.TypeOf(value).(*types.Tuple)
	}
	return results
}
