// Package survey gathers the facts about a module that a plan is made from. It decides nothing about
// the plan. Its records are explained in src/callgraph.stet.
package survey

import (
	"cmp"
	"fmt"
	"go/ast"
	"go/token"
	"go/types"
	"slices"

	"ctxplan/go/load"
)

type Pin struct{ Reason, Subject string }

type Function struct {
	Name, Place, Form          string
	HasContext, HasPlaceholder bool
	Pins                       []Pin
	NilCall                    *string
	Offset                     int
	Joined                     *int
	Keeps                      []int
	Around                     *int
	StoredIn                   *string
}

type Call struct {
	Caller, Callee   int
	Origins          []int
	IsFromBackground bool
	Line             int
}

type Survey struct {
	Functions []Function
	Calls     []Call
	Ties      []Tie
	Layouts   []Layout
}

// A function is one of the survey's, with what's needed while the survey is made.
type function struct {
	Function
	id        int
	signature *types.Signature
	carrier   *carrier
	node      ast.Node // a FuncDecl, a FuncLit, an interface method's FuncType, a variable's spec, or a hook
	syntax    *ast.FuncType
	file      *fileSurveyor

	standsFor token.Pos // where the method is declared, if this is a stand-in

	hook   *hook // if it's one
	links  []link
	joined *hookSet

	spareName string
	outer     *function // the function around it, if it's a literal that has a context or may gain one
}

func (f *function) pin(reason, subject string) {
	if pin := (Pin{reason, subject}); !slices.Contains(f.Pins, pin) {
		f.Pins = append(f.Pins, pin)
	}
}

type surveyor struct {
	Survey
	fset      *token.FileSet
	kind      *kind
	files     []*fileSurveyor
	functions []*function
	// The key is where the name is declared, which a generic function shares with its instances.
	declared map[token.Pos]*function
	// The literals and the variables' initializers, by their syntax.
	written map[ast.Node]*function
	hooks   map[types.Object]*function
	// For each method of an outside interface, the module's methods that implement it.
	implementations map[token.Pos][]*function
	isLinked        map[string]bool
	isOwn           map[*types.Package]bool
	storedStandIns  []*function
	// For each call that a helper is supposed to make to its callback, the hooks that it stores that in.
	storedBy      map[int]*hookSet
	withVariables bool
	fates         map[*function]fate
	storeNames    map[types.Object]string // of the module's fields and its packages' variables
}

// A fileSurveyor is a surveyor at work on one file.
type fileSurveyor struct {
	*surveyor
	file *load.File
	info *types.Info

	own          []*function // the file's functions that have a signature
	ownHooks     []*function
	slotOf       map[ast.Expr]slot // for each expression that holds functions
	sharedTypes  []sharedType
	parameterOf  map[ast.Expr]*function // for each argument that's given to a hook
	isStored     map[*ast.Ident]bool    // for the names of functions that are put in a hook
	newArguments []token.Pos            // where a placeholder may be written
	nils         map[*function]*nilReader
	layout       Layout
	// The sites whose context has to be converted, by their places in the layout.
	conversions map[int]token.Pos
	// The variables whose placeholder stays, since they're only compared, by where they're declared.
	keepsPlaceholder map[token.Pos]bool

	steps map[*function][]*step
	// The calls that may be made after a context has ended.
	lateCalls map[*function]map[cellAtCall]bool
	// The calls that may be made after a handler has replaced its request.
	replacedAt map[*function]map[*ast.CallExpr]bool
}

// Of surveys a module. Each phase needs all of those before it, in every file.
func Of(module *load.Module, typeName, placeholderName string, followed []int, withVariables bool) (*Survey, error) {
	packages := module.Describe()
	kind, err := findKind(module, typeName, placeholderName)
	if err != nil {
		return nil, err
	}
	s := newSurveyor(module, packages, kind, withVariables)
	s.declareAll()
	s.connectAll(module, packages)
	// Nothing so far depends on which hooks are followed. That's why a head from one survey suits the next.
	for _, head := range followed {
		s.follow(s.functions[head].joined)
	}
	s.findAllUses()
	return s.finish(), nil
}

// declareAll lists the functions, the literals and the named hooks. That order gives them their ids.
func (s *surveyor) declareAll() {
	for _, file := range s.files {
		file.eachDeclaration(file.declare)
	}
	for _, file := range s.files {
		file.eachDeclaration(file.declareLiterals)
	}
	for _, file := range s.files {
		file.eachDeclaration(file.declareHooks) // A literal's parameters are named after it.
		file.findNilCalls()                     // This needs the functions of every file.
	}
}

// connectAll finds what has to change together, and where functions are kept.
func (s *surveyor) connectAll(module *load.Module, packages []*load.Package) {
	// Both of these link hooks, and neither needs the other.
	s.findTies(module, packages)
	for _, file := range s.files {
		file.findJoins() // This also adds the hooks that have no name.
	}

	s.joinHooks() // This needs every link.

	// These need the joined hooks, and the first two need the ties as well.
	s.addStoredStandInCalls()
	s.findStores(s.findRoutes())
	s.findSignatureHooks()
}

// findAllUses finds the calls, and the places to edit. A call through a hook only counts if that's followed.
func (s *surveyor) findAllUses() {
	for _, file := range s.files {
		file.eachDeclaration(file.findUses)
		s.Layouts = append(s.Layouts, file.layOut()) // This only needs the file's own uses.
	}
	s.dropStoringCalls() // This needs the calls of every file.
}

// finish sorts what was found in the order of Go's maps, since a module must always get the same plan.
func (s *surveyor) finish() *Survey {
	slices.SortFunc(s.Ties, func(a, b Tie) int { return cmp.Or(a.First-b.First, a.Second-b.Second) })
	s.Ties = slices.Compact(s.Ties)
	for _, f := range s.functions {
		slices.SortStableFunc(f.Pins, func(a, b Pin) int {
			return cmp.Or(cmp.Compare(a.Reason, b.Reason), cmp.Compare(a.Subject, b.Subject))
		})
		s.Functions = append(s.Functions, f.Function)
	}
	return &s.Survey
}

func newSurveyor(module *load.Module, packages []*load.Package, kind *kind, withVariables bool) *surveyor {
	s := &surveyor{
		fset: module.Fset, kind: kind, withVariables: withVariables, isLinked: linkedSymbols(module),
		declared: map[token.Pos]*function{}, written: map[ast.Node]*function{}, hooks: map[types.Object]*function{},
		implementations: map[token.Pos][]*function{}, isOwn: map[*types.Package]bool{},
		storedBy: map[int]*hookSet{}, fates: map[*function]fate{}, storeNames: map[types.Object]string{},
	}
	for _, p := range packages {
		s.isOwn[p.Types] = true
		for _, file := range p.Files {
			s.files = append(s.files, &fileSurveyor{
				surveyor: s, file: file, info: p.Info,
				slotOf: map[ast.Expr]slot{}, parameterOf: map[ast.Expr]*function{}, isStored: map[*ast.Ident]bool{},
				nils: map[*function]*nilReader{}, conversions: map[int]token.Pos{}, keepsPlaceholder: map[token.Pos]bool{},
				steps: map[*function][]*step{}, lateCalls: map[*function]map[cellAtCall]bool{},
				replacedAt: map[*function]map[*ast.CallExpr]bool{},
			})
		}
	}
	return s
}

func (s *surveyor) place(node ast.Node) string { return s.placeOf(node.Pos()) }

// placeOf ignores //line comments, since the user has to find it in this module.
func (s *surveyor) placeOf(at token.Pos) string {
	position := s.fset.PositionFor(at, false)
	return fmt.Sprintf("%s:%d", position.Filename, position.Line)
}

// line returns the line on which a call's arguments begin.
func (s *surveyor) line(call *ast.CallExpr) int { return s.fset.PositionFor(call.Lparen, false).Line }
