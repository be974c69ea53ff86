package survey

import (
	"go/ast"
	"go/types"
	"slices"
)

// findNilCalls notes the first call by name that writes nil for each function's context.
func (s *fileSurveyor) findNilCalls() {
	for node := range ast.Preorder(s.file.Syntax) {
		call, ok := node.(*ast.CallExpr)
		if !ok {
			continue
		}
		name, _ := calledName(call)
		if called, ok := s.info.Uses[name].(*types.Func); ok {
			f := s.declared[called.Pos()]
			if f != nil && f.HasContext && f.NilCall == nil && s.givesNil(call, called, f.carrier) {
				place := s.place(call)
				f.NilCall = &place
			}
		}
	}
}

// givesNil reports whether a call writes nil for a carrier, unless it goes through an interface.
func (s *fileSurveyor) givesNil(call *ast.CallExpr, called *types.Func, to *carrier) bool {
	signature := called.Origin().Signature()
	parameters, values := slices.Collect(signature.Params().Variables()), call.Args
	if receiver := signature.Recv(); receiver != nil {
		if types.IsInterface(receiver.Type()) {
			return false
		}
		parameters = slices.Insert(parameters, 0, receiver)
		if _, selector := calledName(call); s.info.Selections[selector].Kind() == types.MethodVal {
			values = slices.Concat([]ast.Expr{selector.X}, values)
		}
	}
	at := slices.Index(parameters, to.variable)
	return at < len(values) && s.writesNil(values[at])
}

// writesNil reports whether a value is nil, even if it's converted.
func (s *fileSurveyor) writesNil(value ast.Expr) bool {
	if call, ok := ast.Unparen(value).(*ast.CallExpr); ok && s.isConversion(call) {
		return s.writesNil(call.Args[0])
	}
	return s.info.Types[value].IsNil()
}
