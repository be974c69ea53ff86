package survey

import (
	"go/types"
	"slices"
)

// These answer small questions about Go's types. syntax.go has those about its syntax.

var errorType = types.Universe.Lookup("error").Type()

func isError(t types.Type) bool { return types.Identical(t, errorType) }

func isBool(t types.Type) bool { return types.Identical(t.Underlying(), types.Typ[types.Bool]) }

func isNamed(t types.Type, path, name string) bool {
	named, ok := types.Unalias(t).(*types.Named)
	return ok && named.Obj().Name() == name && named.Obj().Pkg() != nil && named.Obj().Pkg().Path() == path
}

func isGeneric(t types.Type) bool {
	declared, ok := t.(interface{ TypeParams() *types.TypeParamList })
	return ok && declared.TypeParams().Len() > 0
}

func isTypeParam(t types.Type) bool {
	_, ok := t.(*types.TypeParam)
	return ok
}

// pointee returns what t points to, or nil if it isn't a pointer.
func pointee(t types.Type) types.Type {
	if pointer, ok := types.Unalias(t).(*types.Pointer); ok {
		return pointer.Elem()
	}
	return nil
}

func baseType(t types.Type) types.Type {
	if base := pointee(t); base != nil {
		t = base
	}
	return types.Unalias(t)
}

// elementOf returns the type of the values in a slice, an array, a map or a channel, and otherwise nil.
func elementOf(t types.Type) types.Type {
	if container, ok := baseType(t).Underlying().(interface{ Elem() types.Type }); ok {
		return container.Elem()
	}
	return nil
}

// resultsOf returns the types of the values that an expression of type t gives.
func resultsOf(t types.Type) []types.Type {
	if _, isSeveral := t.(*types.Tuple); isSeveral {
		_, parts := takeApart(t)
		return parts
	}
	return []types.Type{t}
}

// takeApart returns the types that t is built from, and a value that stands for the rest of it.
func takeApart(t types.Type) (kind any, parts []types.Type) {
	switch t := t.(type) {
	case *types.Named:
		return t.Origin(), slices.Collect(t.TypeArgs().Types())
	case *types.Pointer:
		return "pointer", []types.Type{t.Elem()}
	case *types.Slice:
		return "slice", []types.Type{t.Elem()}
	case *types.Array:
		return t.Len(), []types.Type{t.Elem()}
	case *types.Chan:
		return t.Dir(), []types.Type{t.Elem()}
	case *types.Map:
		return "map", []types.Type{t.Key(), t.Elem()}
	case *types.Signature:
		return t.Variadic(), []types.Type{t.Params(), t.Results()}
	case *types.Tuple:
		for variable := range t.Variables() {
			parts = append(parts, variable.Type())
		}
		return "tuple", parts
	case *types.Struct:
		for field := range t.Fields() {
			parts = append(parts, field.Type())
		}
		return "struct", parts
	}
	return t, nil
}

// variablesOf returns the variables whose types are the parts that takeApart returns, if there are any.
func variablesOf(t types.Type) []*types.Var {
	switch t := t.(type) {
	case *types.Tuple:
		return slices.Collect(t.Variables())
	case *types.Struct:
		return slices.Collect(t.Fields())
	}
	return nil
}
