package survey

import (
	"fmt"
	"go/ast"
	"go/types"
	"regexp"
	"slices"
)

// eachDeclaration visits the file's functions, types, variables and constants, with their full names.
func (s *fileSurveyor) eachDeclaration(visit func(name string, node ast.Node)) {
	prefix := s.file.Package.Path + "."
	for _, declaration := range s.file.Syntax.Decls {
		switch declaration := declaration.(type) {
		case *ast.FuncDecl:
			name := declaration.Name.Name
			if receiver := s.info.Defs[declaration.Name].(*types.Func).Signature().Recv(); receiver != nil {
				name = baseType(receiver.Type()).(*types.Named).Obj().Name() + "." + name
			}
			visit(prefix+name, declaration)
		case *ast.GenDecl:
			for _, spec := range declaration.Specs {
				switch spec := spec.(type) {
				case *ast.TypeSpec:
					visit(prefix+spec.Name.Name, spec)
				case *ast.ValueSpec:
					visit(prefix+spec.Names[0].Name, spec)
				}
			}
		}
	}
}

var testName = regexp.MustCompile(`^(Test|Benchmark|Fuzz|Example)($|\P{Ll})`)

// declare adds the function that node declares, and the methods of the interfaces that it contains.
func (s *fileSurveyor) declare(name string, node ast.Node) {
	if declaration, ok := node.(*ast.FuncDecl); ok {
		f := s.addDeclared(name, declaration.Name, declaration, declaration.Type)
		switch short := declaration.Name.Name; {
		case declaration.Body == nil || s.isLinked[symbolOf(s.file, name)]:
			f.pin("no_body", "")
		case declaration.Recv != nil:
		case short == "init" || short == "main" && s.file.Syntax.Name.Name == "main":
			f.pin("run_by_go", "")
		case s.file.IsTest() && testName.MatchString(short):
			f.pin("test", "")
		}
	}
	ast.Inspect(node, func(node ast.Node) bool {
		if methods, ok := node.(*ast.InterfaceType); ok {
			for _, field := range methods.Methods.List {
				for _, method := range field.Names {
					s.addDeclared(name+"."+method.Name, method, field.Type, field.Type.(*ast.FuncType))
				}
			}
		}
		return true
	})
}

// declareLiterals adds a declaration's literals, and its initializer if it's a variable that runs code.
// A plan adds and removes none of them, so each has the same position in every survey of the module.
func (s *fileSurveyor) declareLiterals(name string, node ast.Node) {
	_, isFunction := node.(*ast.FuncDecl)
	var with, without []*function
	for part := range ast.Preorder(node) {
		syntax, isLiteral := part.(*ast.FuncLit)
		_, isCall := part.(*ast.CallExpr)
		if (isLiteral || isCall) && !isFunction && s.written[node] == nil {
			initializer := s.add(name, node, nil)
			initializer.Form = "variable"
			initializer.pin("initializer", "")
			s.written[node] = initializer
		}
		if isLiteral {
			literal := s.add("", syntax, s.info.TypeOf(syntax).(*types.Signature))
			if s.written[syntax] = literal; literal.HasContext {
				with = append(with, literal)
			} else {
				literal.Form = "literal"
				without = append(without, literal)
			}
		}
	}
	for at, literal := range slices.Concat(with, without) {
		literal.Name = fmt.Sprintf("%s.func%d", name, at+1)
	}
}

func (s *fileSurveyor) addDeclared(name string, ident *ast.Ident, node ast.Node, syntax *ast.FuncType) *function {
	f := s.add(name, node, s.info.Defs[ident].(*types.Func).Signature())
	s.declared[ident.Pos()] = f
	s.addSignature(f, syntax, nil)
	return f
}

// add takes no signature for an initializer.
func (s *fileSurveyor) add(name string, node ast.Node, signature *types.Signature) *function {
	f := &function{id: len(s.functions), signature: signature, node: node, file: s}
	if signature != nil {
		f.carrier = s.kind.carrierOf(signature)
	}
	f.Function = Function{Name: name, Place: s.place(node), Offset: s.offset(node.Pos()), Form: "function", HasContext: f.carrier != nil}
	s.functions = append(s.functions, f)
	return f
}

func (s *fileSurveyor) addSignature(f *function, syntax *ast.FuncType, outer *function) {
	f.syntax, f.outer = syntax, outer
	s.chooseSpareName(f)
	s.own = append(s.own, f)
}
