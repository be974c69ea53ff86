package survey

import (
	"go/ast"
	"go/types"
	"slices"
)

// A hook holds functions. It's listed among the survey's functions, since it can gain a context too.
type hook struct {
	typ types.Type // what it's declared as
	// Whether it gets a line if it changes. A local variable doesn't, nor does a use of a named type.
	isListed bool
	// Whether it's a local variable, or has no name.
	isLocal bool

	// These are for lending.go.
	isHanded bool        // it's a parameter for a callback, of a function that has a context
	isLeft   bool        // a function leaves it in a way that isn't followed
	calledIn []*function // the literals with a context of their own that call it from further in
	isLent   bool
}

func (f *function) isHook() bool { return f != nil && f.hook != nil }

// held returns the signature of the functions that a value of type t holds, if it holds any. owner is
// the innermost named type or alias on the way to that signature.
func held(t types.Type) (signature *types.Signature, owner *types.TypeName) {
	seen := make([]*types.Named, 0, 4) // A slice or a map may hold itself.
	for {
		switch outer := t.(type) {
		case *types.Signature:
			return outer, owner
		case *types.Alias:
			t, owner = outer.Rhs(), outer.Origin().Obj()
		case *types.Named:
			if slices.Contains(seen, outer.Origin()) {
				return nil, nil
			}
			seen = append(seen, outer.Origin())
			t, owner = outer.Underlying(), outer.Origin().Obj()
		case *types.Slice:
			t = outer.Elem()
		case *types.Array:
			t = outer.Elem()
		case *types.Map:
			t = outer.Elem()
		default:
			return nil, nil
		}
	}
}

func holdsFunctions(t types.Type) bool {
	signature, _ := held(t)
	return signature != nil
}

// declareHooks adds the hooks in some code. Each is named after the declarations that it's in.
func (s *fileSurveyor) declareHooks(name string, root ast.Node) {
	switch root := root.(type) {
	case *ast.FuncDecl:
		signature := s.info.Defs[root.Name].(*types.Func).Signature()
		if root.Recv != nil {
			s.declareHook(name, signature.Recv(), root.Recv, nil, asLocal)
		}
		if root.Type.TypeParams != nil {
			s.declareHooksIn(name, root.Type.TypeParams)
		}
		s.declareSignature(name, signature, root.Type)
		if root.Body != nil {
			s.declareHooksIn(name, root.Body)
		}
	case *ast.TypeSpec:
		s.declareHook(name, s.info.Defs[root.Name], root.Name, root.Type, asType)
		if root.TypeParams != nil {
			s.declareHooksIn(name, root.TypeParams)
		}
		s.declareHooksIn(name, root.Type)
	case *ast.ValueSpec:
		s.declareVariables(s.file.Package.Path, root, asStore)
		for _, value := range root.Values {
			s.declareHooksIn(name, value)
		}
	}
}

func (s *fileSurveyor) declareVariables(outer string, spec *ast.ValueSpec, as use) {
	for _, ident := range spec.Names {
		s.declareHook(outer+"."+ident.Name, s.info.Defs[ident], ident, spec.Type, as)
	}
	if spec.Type != nil {
		s.noteSharedVariables(spec)
		s.declareHooksIn(outer+"."+spec.Names[0].Name, spec.Type)
	}
}

func (s *fileSurveyor) declareHooksIn(name string, root ast.Node) {
	ast.Inspect(root, func(node ast.Node) bool {
		switch node := node.(type) {
		case *ast.Ident:
			if variable, ok := s.info.Defs[node].(*types.Var); ok && !variable.IsField() {
				s.declareHook(name+"."+node.Name, variable, node, nil, asLocal)
			}
		case *ast.ValueSpec:
			s.declareVariables(name, node, asLocal)
			for _, value := range node.Values {
				s.declareHooksIn(name, value)
			}
		case *ast.TypeSpec:
			s.declareHooks(name+"."+node.Name.Name, node)
		case *ast.FuncLit:
			s.declareSignature(s.written[node].Name, s.info.TypeOf(node).(*types.Signature), node.Type)
			s.declareHooksIn(name, node.Body)
		case *ast.FuncType:
			s.declareSignature(name, s.info.TypeOf(node).(*types.Signature), node)
		case *ast.StructType:
			s.declareList(name, "", node.Fields, s.info.TypeOf(node).(*types.Struct).Field, asStore)
		case *ast.InterfaceType:
			for _, field := range node.Methods.List {
				if field.Names == nil {
					s.declareHooksIn(name, field.Type)
				} else {
					s.declareHooksIn(name+"."+field.Names[0].Name, field.Type)
				}
			}
		default:
			return true
		}
		return false
	})
}

func (s *fileSurveyor) declareSignature(name string, signature *types.Signature, syntax *ast.FuncType) {
	s.declareList(name, "param", syntax.Params, signature.Params().At, asParameter)
	for parameter := range signature.Params().Variables() {
		if h := s.hooks[parameter]; h != nil {
			h.hook.isHanded = h.HasContext && s.kind.carrierOf(signature) != nil
		}
	}
	if syntax.Results != nil {
		s.declareList(name, "result", syntax.Results, signature.Results().At, asParameter)
	}
}

// declareList adds the hooks among some fields, parameters or results. One with no name goes by unnamed.
func (s *fileSurveyor) declareList(outer, unnamed string, list *ast.FieldList, at func(int) *types.Var, as use) {
	isTaken := map[string]bool{}
	next := 0
	for _, field := range list.List {
		var names []string
		for i := range max(1, len(field.Names)) {
			variable := at(next)
			next++
			short := variable.Name()
			if short == "" {
				short = firstFree(unnamed, func(name string) bool { return isTaken[name] })
				isTaken[short] = holdsFunctions(variable.Type())
			}
			names = append(names, outer+"."+short)
			if field.Names == nil {
				s.declareHook(names[i], variable, field, field.Type, as)
			} else {
				s.declareHook(names[i], variable, field.Names[i], field.Type, as)
			}
		}
		switch {
		case as == asParameter:
			s.noteSharedType(field.Names, field.Type, ",")
		case field.Tag != nil:
			s.noteSharedType(field.Names, field.Type, " "+field.Tag.Value+";")
		default:
			s.noteSharedType(field.Names, field.Type, ";")
		}
		s.declareHooksIn(names[0], field.Type)
	}
}

// A use is what a hook is declared as.
type use int

const (
	asLocal     use = iota
	asParameter     // or as a result
	asStore         // as a field or a package's variable
	asType
)

// declareHook adds a variable or a type, if it holds functions. syntax is its type, if that's written.
func (s *fileSurveyor) declareHook(name string, object types.Object, node ast.Node, syntax ast.Expr, as use) {
	if as == asStore {
		s.storeNames[object] = name
	}
	h := s.addHook(name, node, object.Type(), syntax)
	if h == nil {
		return
	}
	s.hooks[object] = h
	_, owner := held(object.Type())
	h.hook.isLocal = as == asLocal
	h.hook.isListed = as != asLocal && (owner == nil || owner == object)
	if as == asStore || as == asType {
		h.Form = "named_hook"
	}
	if as == asType {
		h.hook.typ = s.info.TypeOf(syntax)
	}
	if as == asStore && s.isLinked[symbolOf(s.file, name)] {
		h.pin("no_body", "")
	}
}

// addUnnamedHook adds a value that spells out a type of its own, such as a conversion.
func (s *fileSurveyor) addUnnamedHook(value, syntax ast.Expr) *function {
	h := s.addHook(s.info.TypeOf(value).String(), value, s.info.TypeOf(value), syntax)
	if h != nil {
		s.linkToType(h)
	}
	return h
}

// addHook passes over the context type, even if it's a function type, since a plan adds more of those.
func (s *fileSurveyor) addHook(name string, node ast.Node, t types.Type, syntax ast.Expr) *function {
	signature, _ := held(t)
	if signature == nil || types.Identical(t, s.kind.typ) {
		return nil
	}
	h := s.add(name, node, signature)
	h.Form, h.hook = "other_hook", &hook{typ: t, isLocal: true}
	h.syntax = funcTypeIn(syntax)
	s.ownHooks = append(s.ownHooks, h)
	return h
}

// funcTypeIn returns the function type that a hook's type spells out, if it does.
func funcTypeIn(syntax ast.Expr) *ast.FuncType {
	switch syntax := ast.Unparen(syntax).(type) {
	case *ast.FuncType:
		return syntax
	case *ast.ArrayType:
		return funcTypeIn(syntax.Elt)
	case *ast.Ellipsis:
		return funcTypeIn(syntax.Elt)
	case *ast.MapType:
		return funcTypeIn(syntax.Value)
	}
	return nil
}
