package survey

import (
	"cmp"
	"go/ast"
	"go/types"
	"slices"
	"strings"

	"ctxplan/go/load"
)

type Tie struct{ First, Second int }

// A shape is a type's methods, by their ids.
type shape struct {
	methods     map[string]*types.Func
	isInterface bool
}

// findTies matches each interface with each type that has its methods, whether or not one is ever
// assigned to the other. A type assertion would still compile if only one of them changed, but it
// would stop succeeding.
func (s *surveyor) findTies(packages []*load.Package) {
	var interfaces []shape
	byMethod := map[string][]shape{}
	for _, t := range typesInPlay(packages) {
		found := shapeOf(t)
		if found.isInterface && len(found.methods) > 0 {
			interfaces = append(interfaces, found)
		}
		for id := range found.methods {
			byMethod[id] = append(byMethod[id], found)
		}
	}

	for _, wanted := range interfaces {
		var fewest []shape
		for id := range wanted.methods {
			if fewest == nil || len(byMethod[id]) < len(fewest) {
				fewest = byMethod[id]
			}
		}
		for _, candidate := range fewest {
			if candidate.mayImplement(wanted) {
				for id, method := range wanted.methods {
					s.tie(method, candidate.methods[id])
				}
			}
		}
	}

	// They were found in the order of Go's maps, and the same module must always get the same plan.
	slices.SortFunc(s.Ties, func(a, b Tie) int { return cmp.Or(a.First-b.First, a.Second-b.Second) })
	s.Ties = slices.Compact(s.Ties)
	for _, f := range s.functions {
		slices.SortStableFunc(f.Pins, func(a, b Pin) int {
			return cmp.Or(cmp.Compare(a.Reason, b.Reason), cmp.Compare(a.Subject, b.Subject))
		})
	}
}

func (s *surveyor) tie(wanted, given *types.Func) {
	first, second := s.declared[wanted.Pos()], s.declared[given.Pos()]
	switch {
	case first == second:
	case first == nil:
		second.pin("outside_interface", ownerName(wanted))
		s.implementations[wanted.Pos()] = append(s.implementations[wanted.Pos()], second)
	case second == nil:
		first.pin("outside_type", ownerName(given))
	default:
		s.Ties = append(s.Ties, Tie{first.id, second.id})
	}
}

func ownerName(method *types.Func) string {
	owner := baseType(method.Origin().Signature().Recv().Type())
	if named, ok := owner.(*types.Named); ok && named.Obj().Pkg() != nil {
		return named.Obj().Pkg().Path() + "." + named.Obj().Name()
	}
	return owner.String()
}

// typesInPlay returns the types that the module declares or handles, and the public interfaces of
// every package that it depends on, since those may test for them, as encoding/json does.
func typesInPlay(packages []*load.Package) (found []types.Type) {
	isFound := map[types.Type]bool{}
	add := func(t types.Type) {
		switch base := baseType(t).(type) {
		case *types.Named:
			t = base.Origin()
		case *types.Interface, *types.Struct:
			t = base
		default:
			return
		}
		if !isFound[t] {
			isFound[t] = true
			found = append(found, t)
		}
	}

	isVisited := map[*types.Package]bool{}
	var addInterfaces func(*types.Package)
	addInterfaces = func(p *types.Package) {
		if isVisited[p] {
			return
		}
		isVisited[p] = true
		if !strings.Contains("/"+p.Path()+"/", "/internal/") && !strings.HasPrefix(p.Path(), "vendor/") {
			for _, name := range p.Scope().Names() {
				declared, isType := p.Scope().Lookup(name).(*types.TypeName)
				if isType && ast.IsExported(name) && types.IsInterface(declared.Type()) {
					add(declared.Type())
				}
			}
		}
		for _, imported := range p.Imports() {
			addInterfaces(imported)
		}
	}

	add(types.Universe.Lookup("error").Type())
	for _, p := range packages {
		addInterfaces(p.Types)
		for _, value := range p.Info.Types {
			add(value.Type)
		}
		for _, object := range p.Info.Defs {
			if object != nil {
				add(object.Type())
			}
		}
	}
	return found
}

func shapeOf(t types.Type) shape {
	found := shape{methods: map[string]*types.Func{}, isInterface: types.IsInterface(t)}
	if !found.isInterface {
		t = types.NewPointer(t)
	}
	for selection := range types.NewMethodSet(t).Methods() {
		found.methods[selection.Obj().Id()] = selection.Obj().(*types.Func)
	}
	return found
}

func (s shape) mayImplement(wanted shape) bool {
	for id, method := range wanted.methods {
		if given := s.methods[id]; given == nil || !mayMatch(method.Type(), given.Type()) {
			return false
		}
	}
	return true
}

// mayMatch is types.Identical, except that a type parameter matches anything. types.Implements can't
// say whether some instance of a generic type implements some instance of an interface.
func mayMatch(a, b types.Type) bool {
	a, b = types.Unalias(a), types.Unalias(b)
	if isTypeParam(a) || isTypeParam(b) || types.Identical(a, b) {
		return true
	}
	kindOfA, partsOfA := takeApart(a)
	kindOfB, partsOfB := takeApart(b)
	return kindOfA == kindOfB && slices.EqualFunc(partsOfA, partsOfB, mayMatch)
}

func isTypeParam(t types.Type) bool {
	_, ok := t.(*types.TypeParam)
	return ok
}

// takeApart returns the types that t is built from, and a value that stands for the rest of it.
func takeApart(t types.Type) (kind any, parts []types.Type) {
	switch t := t.(type) {
	case *types.Named:
		return t.Origin(), slices.Collect(t.TypeArgs().Types())
	case *types.Pointer:
		return "pointer", []types.Type{t.Elem()}
	case *types.Slice:
		return "slice", []types.Type{t.Elem()}
	case *types.Array:
		return t.Len(), []types.Type{t.Elem()}
	case *types.Chan:
		return t.Dir(), []types.Type{t.Elem()}
	case *types.Map:
		return "map", []types.Type{t.Key(), t.Elem()}
	case *types.Signature:
		return t.Variadic(), []types.Type{t.Params(), t.Results()}
	case *types.Tuple:
		for variable := range t.Variables() {
			parts = append(parts, variable.Type())
		}
		return "tuple", parts
	case *types.Struct:
		for field := range t.Fields() {
			parts = append(parts, field.Type())
		}
		return "struct", parts
	}
	return t, nil
}
