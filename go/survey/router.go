package survey

import (
	"go/ast"
	"go/token"
	"go/types"
	"slices"
)

// A router adds the ways in which one file passes functions on.
type router struct {
	*fileSurveyor
	*routes
}

// source leaves out stores, since a route ends at the first of those.
func (r router) source(value ast.Expr) []keeper {
	return slices.DeleteFunc(r.keepersOf(value), func(k keeper) bool {
		_, isEnd := k.(*types.Var)
		return isEnd
	})
}

func (r router) sourceAmong(call ast.Expr, i int) []keeper {
	if i == 0 {
		return r.source(call) // Only the first result is taken to wrap the arguments.
	}
	return []keeper{output{ast.Unparen(call), i}}
}

func (r router) target(assigned ast.Expr) []keeper { return r.keepersOf(assigned) }

func (r router) field(field *types.Var, _ token.Pos) []keeper { return []keeper{keeperOf(field)} }

func (r router) result(of *function, i int, _ token.Pos) []keeper { return []keeper{output{of, i}} }

func (r router) give(to, from []keeper, _ token.Pos) { r.send(from, to...) }

func (r router) canSkip(from []keeper) bool { return len(from) == 0 }

func (r router) visit(node ast.Node, _ []*function) {
	switch node := node.(type) {
	case *ast.FuncDecl:
		r.enter(r.declared[node.Name.Pos()])
	case *ast.FuncLit:
		r.enter(r.written[node])
		r.keepOuterVariables(node)
	case *ast.RangeStmt:
		r.send(r.source(node.X), r.target(node.Value)...)
	case *ast.CallExpr:
		r.visitCall(node)
	}
}

// enter links a function's variables to what it's given, and to what it returns.
func (r router) enter(f *function) {
	for i, v := range slices.Insert(variablesOf(f.signature.Params()), 0, f.signature.Recv()) {
		if v != nil && mayKeep(v.Type()) {
			r.link(input{f, i - 1}, keeperOf(v))
		}
	}
	for i, v := range variablesOf(f.signature.Results()) {
		if mayKeep(v.Type()) {
			r.link(keeperOf(v), output{f, i})
		}
	}
}

// keepOuterVariables has a literal keep the local variables that it uses from around it.
func (r router) keepOuterVariables(literal *ast.FuncLit) {
	for node := range ast.Preorder(literal.Body) {
		if name, ok := node.(*ast.Ident); ok && r.info.Uses[name] != nil && !spans(literal, r.info.Uses[name].Pos()) {
			r.send(r.source(name), r.written[literal])
		}
	}
}

func (r router) visitCall(call *ast.CallExpr) {
	callee := r.ownCallee(call)
	if callee == nil {
		return
	}
	r.calleeOf[call], r.callsTo[callee] = callee, append(r.callsTo[callee], call)
	first := 0
	_, selector := calledName(call)
	if method := r.info.Selections[selector]; method != nil && method.Kind() == types.MethodVal {
		r.send(r.source(selector.X), input{call, asReceiver})
	} else if method != nil && method.Kind() == types.MethodExpr {
		first = asReceiver
	}
	giveAll(r.fileSurveyor, r, call.Args, func(i int) []keeper {
		return []keeper{input{call, min(first+i, callee.signature.Params().Len()-1)}}
	})
}

// ownCallee returns the module's function that a call names, or the head of the hooks that it goes through.
func (r router) ownCallee(call *ast.CallExpr) *function {
	if through := r.hookIn(call.Fun); through != nil {
		return through.joined.head
	}
	name, _ := calledName(call)
	if called, ok := r.info.Uses[name].(*types.Func); ok {
		return r.declared[called.Pos()]
	}
	return r.written[ast.Unparen(call.Fun)]
}

// keepersOf returns what a value's functions are read from, or would be assigned to.
func (r router) keepersOf(value ast.Expr) (found []keeper) {
	var parts []ast.Expr
	switch value := ast.Unparen(value).(type) {
	case *ast.FuncLit:
		return []keeper{r.written[value]}
	case *ast.Ident:
		if v, ok := r.info.ObjectOf(value).(*types.Var); ok && v.Name() != "_" && mayKeep(v.Type()) {
			return []keeper{keeperOf(v)}
		}
		if r.info.ObjectOf(value) == nil && value.Name != "_" {
			return []keeper{value.Pos()} // A type switch declares it.
		}
	case *ast.SelectorExpr:
		if method := r.info.Selections[value]; method != nil && method.Kind() == types.MethodVal {
			return r.keepersOf(value.X)
		}
		return r.keepersOf(value.Sel)
	case *ast.IndexExpr:
		return r.keepersOf(value.X)
	case *ast.SliceExpr:
		return r.keepersOf(value.X)
	case *ast.StarExpr:
		return r.keepersOf(value.X)
	case *ast.TypeAssertExpr:
		return r.keepersOf(value.X)
	case *ast.KeyValueExpr:
		return r.keepersOf(value.Value)
	case *ast.UnaryExpr:
		if value.Op == token.AND {
			return r.keepersOf(value.X)
		}
	case *ast.CompositeLit:
		if element := elementOf(r.info.TypeOf(value)); element != nil && mayKeep(element) {
			parts = value.Elts
		}
	case *ast.CallExpr:
		if r.ownCallee(value) != nil {
			return []keeper{output{value, 0}}
		}
		parts = r.wrappedBy(value)
	}
	for _, part := range parts {
		found = append(found, r.keepersOf(part)...)
	}
	return found
}

// wrappedBy returns the arguments that are kept in the result of a call to no function of the module's.
// Outside code is taken to wrap them if it returns a function, as sync.OnceFunc does, or an interface with
// methods that they have too, as http.StripPrefix does.
func (r router) wrappedBy(call *ast.CallExpr) []ast.Expr {
	results := resultsOf(r.info.TypeOf(call))
	if len(results) == 0 || !mayKeep(results[0]) || r.isCallTo(call, "context", "AfterFunc") {
		return nil
	}
	if r.isConversion(call) || r.info.Types[call.Fun].IsBuiltin() || holdsFunctions(results[0]) {
		return call.Args
	}
	methods, isInterface := results[0].Underlying().(*types.Interface)
	return slices.DeleteFunc(slices.Clone(call.Args), func(argument ast.Expr) bool {
		return !isInterface || methods.Empty() || !types.AssignableTo(resultsOf(r.info.TypeOf(argument))[0], methods)
	})
}

// mayKeep reports whether a value of type t may hold a function, other than in a field.
func mayKeep(t types.Type) bool {
	for seen := make([]types.Type, 0, 4); !slices.Contains(seen, t); {
		seen = append(seen, t)
		switch outer := t.Underlying().(type) {
		case *types.Signature, *types.Interface:
			return true
		case interface{ Elem() types.Type }:
			t = outer.Elem()
		}
	}
	return false
}
