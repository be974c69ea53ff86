package survey

import (
	"go/ast"
	"go/types"
	"slices"
	"strings"

	"ctxplan/go/load"
)

type Tie struct{ First, Second int }

// A shape is a type's methods, by their ids.
type shape struct {
	methods     map[string]*types.Func
	isInterface bool
}

// shapes lists each shape under each of its methods' ids.
type shapes map[string][]shape

func (all shapes) add(one shape) {
	for id := range one.methods {
		all[id] = append(all[id], one)
	}
}

// implementing returns nothing for an interface that has no methods.
func (all shapes) implementing(wanted shape) (found []shape) {
	var fewest []shape
	for id := range wanted.methods {
		if all[id] == nil {
			return nil
		}
		if fewest == nil || len(all[id]) < len(fewest) {
			fewest = all[id]
		}
	}
	for _, candidate := range fewest {
		if candidate.mayImplement(wanted) {
			found = append(found, candidate)
		}
	}
	return found
}

// findTies matches each interface with each type that has its methods, whether or not one is ever
// assigned to the other. A type assertion would still compile if only one of them changed, but it
// would stop succeeding.
func (s *surveyor) findTies(module *load.Module, packages []*load.Package) {
	var interfaces []shape
	inPlay := shapes{}
	for _, t := range typesInPlay(packages) {
		found := shapeOf(t)
		if found.isInterface {
			interfaces = append(interfaces, found)
		}
		inPlay.add(found)
	}
	for _, wanted := range interfaces {
		s.tieAll(wanted, inPlay.implementing(wanted)...)
	}
	s.findAssertedTies(module, packages, inPlay)
}

func (s *surveyor) tieAll(wanted shape, candidates ...shape) {
	for _, candidate := range candidates {
		for id, method := range wanted.methods {
			s.tie(method, candidate.methods[id])
		}
	}
}

func (s *surveyor) tie(wanted, given *types.Func) {
	first, second := s.declared[wanted.Pos()], s.declared[given.Pos()]
	switch {
	case first == second:
	case first == nil:
		second.pin("outside_interface", ownerName(wanted))
		s.implementations[wanted.Pos()] = append(s.implementations[wanted.Pos()], second)
	case second == nil:
		first.pin("outside_type", ownerName(given))
	default:
		s.Ties = append(s.Ties, Tie{first.id, second.id})
		s.match(wanted.Type(), given.Type(), given.Pos())
	}
}

func ownerName(method *types.Func) string {
	owner := baseType(method.Origin().Signature().Recv().Type())
	if named, ok := owner.(*types.Named); ok && named.Obj().Pkg() != nil {
		return named.Obj().Pkg().Path() + "." + named.Obj().Name()
	}
	return owner.String()
}

// typesInPlay returns the types that the module declares or handles, and the public interfaces of
// every package that it depends on, since those may test for them, as encoding/json does.
func typesInPlay(packages []*load.Package) (found []types.Type) {
	isFound := map[types.Type]bool{}
	add := func(t types.Type) {
		switch base := baseType(t).(type) {
		case *types.Named:
			t = base.Origin()
		case *types.Interface, *types.Struct:
			t = base
		default:
			return
		}
		if !isFound[t] {
			isFound[t] = true
			found = append(found, t)
		}
	}

	for _, p := range withDependencies(packages) {
		if strings.Contains("/"+p.Path()+"/", "/internal/") || strings.HasPrefix(p.Path(), "vendor/") {
			continue
		}
		for _, name := range p.Scope().Names() {
			declared, isType := p.Scope().Lookup(name).(*types.TypeName)
			if isType && ast.IsExported(name) && types.IsInterface(declared.Type()) {
				add(declared.Type())
			}
		}
	}

	add(types.Universe.Lookup("error").Type())
	for _, p := range packages {
		for _, value := range p.Info.Types {
			add(value.Type)
		}
		for _, object := range p.Info.Defs {
			if object != nil {
				add(object.Type())
			}
		}
	}
	return found
}

// withDependencies returns the packages, and all that they import, even indirectly.
func withDependencies(packages []*load.Package) (found []*types.Package) {
	isFound := map[*types.Package]bool{}
	var add func(*types.Package)
	add = func(p *types.Package) {
		if !isFound[p] {
			isFound[p] = true
			found = append(found, p)
			for _, imported := range p.Imports() {
				add(imported)
			}
		}
	}
	for _, p := range packages {
		add(p.Types)
	}
	return found
}

func shapeOf(t types.Type) shape {
	found := shape{methods: map[string]*types.Func{}, isInterface: types.IsInterface(t)}
	if !found.isInterface {
		t = types.NewPointer(t)
	}
	for selection := range types.NewMethodSet(t).Methods() {
		found.methods[selection.Obj().Id()] = selection.Obj().(*types.Func)
	}
	return found
}

func (s shape) mayImplement(wanted shape) bool {
	for id, method := range wanted.methods {
		if given := s.methods[id]; given == nil || !mayMatch(method.Type(), given.Type()) {
			return false
		}
	}
	return true
}

// mayMatch is types.Identical, except that a type parameter matches anything. types.Implements can't
// say whether some instance of a generic type implements some instance of an interface.
func mayMatch(a, b types.Type) bool {
	a, b = types.Unalias(a), types.Unalias(b)
	if isTypeParam(a) || isTypeParam(b) || types.Identical(a, b) {
		return true
	}
	kindOfA, partsOfA := takeApart(a)
	kindOfB, partsOfB := takeApart(b)
	return kindOfA == kindOfB && slices.EqualFunc(partsOfA, partsOfB, mayMatch)
}
