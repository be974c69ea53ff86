package survey

import (
	"cmp"
	"go/types"
	"slices"
)

// A store is a field or a package's variable. What's put in one outlives the call that put it there.
func isStore(v *types.Var) bool { return v.IsField() || v.Parent() == v.Pkg().Scope() }

// findStores names the store that keeps each literal, if one does. There are two ways to find it, and
// neither covers the other:
//   - A store among the literal's joined hooks comes first, since making that a target gives the literal a
//     context of its own. Joins go both ways, so the literal itself may never get there.
//   - Otherwise it's one that the literal's routes lead to. Those go where joins don't, such as through an
//     interface or a wrapper, or to an outside field.
func (s *surveyor) findStores(routes *routes) {
	joinedStore := map[*hookSet]*types.Var{}
	for object, h := range s.hooks {
		if v, ok := object.(*types.Var); ok && isStore(v) && v.Name() != "_" {
			joinedStore[h.joined] = s.firstStore(joinedStore[h.joined], v)
		}
	}
	for _, f := range s.functions {
		if f.Form != "literal" {
			continue
		}
		store := joinedStore[f.joined]
		if store == nil {
			for _, reached := range routes.storesOf(f) {
				store = s.firstStore(store, reached)
			}
		}
		if store != nil {
			name := s.storeName(store)
			f.StoredIn = &name
		}
	}
}

// firstStore chooses between the first store so far, which may be nil, and another. The module's own come
// first, and then they go by path and position.
func (s *surveyor) firstStore(first, other *types.Var) *types.Var {
	outside := func(v *types.Var) string {
		if s.isOwn[v.Pkg()] {
			return ""
		}
		return v.Pkg().Path()
	}
	path := func(v *types.Var) string { return s.fset.PositionFor(v.Pos(), false).Filename }
	compare := func(a, b *types.Var) int {
		return cmp.Or(cmp.Compare(outside(a), outside(b)), cmp.Compare(path(a), path(b)), cmp.Compare(a.Pos(), b.Pos()))
	}
	if first == nil || compare(other, first) < 0 {
		return other
	}
	return first
}

// storeName names a store, even one that's outside the module.
func (s *surveyor) storeName(v *types.Var) string {
	if name, isOwn := s.storeNames[v]; isOwn {
		return name
	}
	scope := v.Pkg().Scope()
	for _, name := range scope.Names() {
		if owner, ok := scope.Lookup(name).(*types.TypeName); ok && !owner.IsAlias() && slices.Contains(variablesOf(owner.Type().Underlying()), v) {
			return v.Pkg().Path() + "." + name + "." + v.Name()
		}
	}
	return v.Pkg().Path() + "." + v.Name()
}
