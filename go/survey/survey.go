// Package survey gathers the facts about a module that a plan is made from. It decides nothing about
// the plan. Its records are explained in src/callgraph.stet.
package survey

import (
	"cmp"
	"fmt"
	"go/ast"
	"go/token"
	"go/types"
	"regexp"
	"slices"

	"ctxplan/go/load"
)

type Pin struct{ Reason, Subject string }

type Function struct {
	Name, Place, Form          string
	HasContext, HasPlaceholder bool
	Pins                       []Pin
	NilCall                    *string
	Offset                     int
	Joined                     *int
	Keeps                      []int
	Around                     *int
	StoredIn                   *string
}

type Call struct {
	Caller, Callee   int
	Origins          []int
	IsFromBackground bool
	Line             int
}

type Survey struct {
	Functions []Function
	Calls     []Call
	Ties      []Tie
	Layouts   []Layout
}

// A function is one of the survey's, with what's needed while the survey is made.
type function struct {
	Function
	id        int
	signature *types.Signature
	carrier   *carrier
	node      ast.Node // a FuncDecl, a FuncLit, an interface method's FuncType, a variable's spec, or a hook
	syntax    *ast.FuncType
	file      *fileSurveyor

	standsFor token.Pos // where the method is declared, if this is a stand-in

	hook   *hook // if it's one
	links  []link
	joined *joined

	spareName string
	outer     *function // the function around it, if it's a literal that has a context or may gain one
}

func (f *function) pin(reason, subject string) {
	if pin := (Pin{reason, subject}); !slices.Contains(f.Pins, pin) {
		f.Pins = append(f.Pins, pin)
	}
}

type surveyor struct {
	Survey
	fset      *token.FileSet
	kind      *kind
	functions []*function
	// The key is where the name is declared, which a generic function shares with its instances.
	declared map[token.Pos]*function
	// The literals and the variables' initializers, by their syntax.
	written map[ast.Node]*function
	hooks   map[types.Object]*function
	// For each method of an outside interface, the module's methods that implement it.
	implementations map[token.Pos][]*function
	isLinked        map[string]bool
	isOwn           map[*types.Package]bool
	storedStandIns  []*function
	// For each call that a helper is supposed to make to its callback, the hooks that it stores that in.
	storedBy      map[int]*joined
	withVariables bool
	fates         map[*function]fate
	storeNames    map[types.Object]string // of the module's fields and its packages' variables
}

// A fileSurveyor is a surveyor at work on one file.
type fileSurveyor struct {
	*surveyor
	file *load.File
	info *types.Info

	own         []*function // the file's functions that have a signature
	ownHooks    []*function
	slotOf      map[ast.Expr]slot // for each expression that holds functions
	sharedTypes []sharedType
	parameterOf map[ast.Expr]*function // for each argument that's given to a hook
	isStored    map[*ast.Ident]bool    // for the names of functions that are put in a hook
	slots       []token.Pos            // where a placeholder may be written
	nils        map[*function]*nilReader
	layout      Layout
	// The sites whose context has to be converted, by their places in the layout.
	conversions map[int]token.Pos
	// The variables whose placeholder stays, since they're only compared, by where they're declared.
	keepsPlaceholder map[token.Pos]bool

	steps map[*function][]*step
	// The calls that may be made after a context has ended.
	lateCalls map[*function]map[cellAtCall]bool
	// The calls that may be made after a handler has replaced its request.
	replacedAt map[*function]map[*ast.CallExpr]bool
}

func Of(module *load.Module, typeName, placeholderName string, followed []int, withVariables bool) (*Survey, error) {
	packages := module.Describe()
	kind, err := findKind(module, typeName, placeholderName)
	if err != nil {
		return nil, err
	}
	s := &surveyor{fset: module.Fset, kind: kind, declared: map[token.Pos]*function{}, isLinked: linkedSymbols(module)}
	s.withVariables, s.fates = withVariables, map[*function]fate{}
	s.implementations, s.storeNames = map[token.Pos][]*function{}, map[types.Object]string{}
	s.written, s.hooks = map[ast.Node]*function{}, map[types.Object]*function{}
	s.storedBy, s.isOwn = map[int]*joined{}, map[*types.Package]bool{}
	var files []*fileSurveyor
	for _, p := range packages {
		s.isOwn[p.Types] = true
		for _, file := range p.Files {
			files = append(files, &fileSurveyor{
				surveyor: s, file: file, info: p.Info,
				slotOf: map[ast.Expr]slot{}, parameterOf: map[ast.Expr]*function{}, isStored: map[*ast.Ident]bool{},
				nils: map[*function]*nilReader{}, conversions: map[int]token.Pos{}, keepsPlaceholder: map[token.Pos]bool{},
				steps: map[*function][]*step{}, lateCalls: map[*function]map[cellAtCall]bool{},
				replacedAt: map[*function]map[*ast.CallExpr]bool{},
			})
		}
	}
	for _, file := range files {
		file.eachDeclaration(file.declare)
	}
	for _, file := range files {
		file.eachDeclaration(file.declareLiterals)
	}
	for _, file := range files {
		file.eachDeclaration(file.declareHooks)
		file.findNilCalls()
	}
	s.findTies(module, packages)
	for _, file := range files {
		file.findJoins()
	}
	s.joinHooks()
	s.addStoredStandInCalls()
	s.findStores(s.findRoutes(files))
	s.findSignatureHooks()
	for _, head := range followed {
		s.follow(s.functions[head].joined)
	}
	for _, file := range files {
		file.eachDeclaration(file.findUses)
		s.Layouts = append(s.Layouts, file.layOut())
	}
	s.dropStoringCalls()

	// Some were found in the order of Go's maps, and the same module must always get the same plan.
	slices.SortFunc(s.Ties, func(a, b Tie) int { return cmp.Or(a.First-b.First, a.Second-b.Second) })
	s.Ties = slices.Compact(s.Ties)
	for _, f := range s.functions {
		slices.SortStableFunc(f.Pins, func(a, b Pin) int {
			return cmp.Or(cmp.Compare(a.Reason, b.Reason), cmp.Compare(a.Subject, b.Subject))
		})
		s.Functions = append(s.Functions, f.Function)
	}
	return &s.Survey, nil
}

// eachDeclaration visits the file's functions, types, variables and constants, with their full names.
func (s *fileSurveyor) eachDeclaration(visit func(name string, node ast.Node)) {
	prefix := s.file.Package.Path + "."
	for _, declaration := range s.file.Syntax.Decls {
		switch declaration := declaration.(type) {
		case *ast.FuncDecl:
			name := declaration.Name.Name
			if receiver := s.info.Defs[declaration.Name].(*types.Func).Signature().Recv(); receiver != nil {
				name = baseType(receiver.Type()).(*types.Named).Obj().Name() + "." + name
			}
			visit(prefix+name, declaration)
		case *ast.GenDecl:
			for _, spec := range declaration.Specs {
				switch spec := spec.(type) {
				case *ast.TypeSpec:
					visit(prefix+spec.Name.Name, spec)
				case *ast.ValueSpec:
					visit(prefix+spec.Names[0].Name, spec)
				}
			}
		}
	}
}

func baseType(t types.Type) types.Type {
	if base := pointee(t); base != nil {
		t = base
	}
	return types.Unalias(t)
}

var testName = regexp.MustCompile(`^(Test|Benchmark|Fuzz|Example)($|\P{Ll})`)

// declare adds the function that node declares, and the methods of the interfaces that it contains.
func (s *fileSurveyor) declare(name string, node ast.Node) {
	if declaration, ok := node.(*ast.FuncDecl); ok {
		f := s.addDeclared(name, declaration.Name, declaration, declaration.Type)
		switch short := declaration.Name.Name; {
		case declaration.Body == nil || s.isLinked[symbolOf(s.file, name)]:
			f.pin("no_body", "")
		case declaration.Recv != nil:
		case short == "init" || short == "main" && s.file.Syntax.Name.Name == "main":
			f.pin("run_by_go", "")
		case s.file.IsTest() && testName.MatchString(short):
			f.pin("test", "")
		}
	}
	ast.Inspect(node, func(node ast.Node) bool {
		if methods, ok := node.(*ast.InterfaceType); ok {
			for _, field := range methods.Methods.List {
				for _, method := range field.Names {
					s.addDeclared(name+"."+method.Name, method, field.Type, field.Type.(*ast.FuncType))
				}
			}
		}
		return true
	})
}

// declareLiterals adds a declaration's literals, and its initializer if it's a variable that runs code.
// A plan adds and removes none of them, so each has the same position in every survey of the module.
func (s *fileSurveyor) declareLiterals(name string, node ast.Node) {
	_, isFunction := node.(*ast.FuncDecl)
	var with, without []*function
	for part := range ast.Preorder(node) {
		syntax, isLiteral := part.(*ast.FuncLit)
		_, isCall := part.(*ast.CallExpr)
		if (isLiteral || isCall) && !isFunction && s.written[node] == nil {
			initializer := s.add(name, node, nil)
			initializer.Form = "variable"
			initializer.pin("initializer", "")
			s.written[node] = initializer
		}
		if isLiteral {
			literal := s.add("", syntax, s.info.TypeOf(syntax).(*types.Signature))
			if s.written[syntax] = literal; literal.HasContext {
				with = append(with, literal)
			} else {
				literal.Form = "literal"
				without = append(without, literal)
			}
		}
	}
	for at, literal := range slices.Concat(with, without) {
		literal.Name = fmt.Sprintf("%s.func%d", name, at+1)
	}
}

func (s *fileSurveyor) addDeclared(name string, ident *ast.Ident, node ast.Node, syntax *ast.FuncType) *function {
	f := s.add(name, node, s.info.Defs[ident].(*types.Func).Signature())
	s.declared[ident.Pos()] = f
	s.addSignature(f, syntax, nil)
	return f
}

// add takes no signature for an initializer.
func (s *fileSurveyor) add(name string, node ast.Node, signature *types.Signature) *function {
	f := &function{id: len(s.functions), signature: signature, node: node, file: s}
	if signature != nil {
		f.carrier = s.kind.carrierOf(signature)
	}
	f.Function = Function{Name: name, Place: s.place(node), Offset: s.offset(node.Pos()), Form: "function", HasContext: f.carrier != nil}
	s.functions = append(s.functions, f)
	return f
}

func (s *fileSurveyor) addSignature(f *function, syntax *ast.FuncType, outer *function) {
	f.syntax, f.outer = syntax, outer
	s.chooseSpareName(f)
	s.own = append(s.own, f)
}

func (s *surveyor) place(node ast.Node) string { return s.placeOf(node.Pos()) }

// placeOf ignores //line comments, since the user has to find it in this module.
func (s *surveyor) placeOf(at token.Pos) string {
	position := s.fset.PositionFor(at, false)
	return fmt.Sprintf("%s:%d", position.Filename, position.Line)
}

// line returns the line on which a call's arguments begin.
func (s *surveyor) line(call *ast.CallExpr) int { return s.fset.PositionFor(call.Lparen, false).Line }
