package survey

import (
	"go/ast"
	"go/token"
	"go/types"
	"slices"
)

// Variable is explained in src/layout.stet.
type Variable struct {
	Name       string
	DeclaredAt int
	Context    Context
}

// variableFor returns the variable that a function with no context could pass at a site, if there's one.
func (w *walk) variableFor(at heldSite) *types.Var {
	for _, v := range w.variables() {
		if w.canPass(v, at) {
			return v
		}
	}
	return nil
}

// contextVariables returns the local variables that have exactly the context type, last declared first.
func (s *fileSurveyor) contextVariables(declaration ast.Node) (found []*types.Var) {
	for node := range ast.Preorder(declaration) {
		if scope := s.info.Scopes[node]; scope != nil {
			for _, name := range scope.Names() {
				if v, ok := scope.Lookup(name).(*types.Var); ok && types.Identical(v.Type(), s.kind.typ) {
					found = append(found, v)
				}
			}
		}
	}
	slices.SortStableFunc(found, func(a, b *types.Var) int { return int(b.Pos() - a.Pos()) })
	return found
}

func (w *walk) canPass(v *types.Var, at heldSite) bool {
	paren := at.call.Lparen
	isNamed := v.Pos() < paren && v.Parent().Contains(paren) && w.meaning(v.Name(), paren) == v
	if !isNamed || !spans(at.holder.node, v.Pos()) || w.keepsPlaceholder[v.Pos()] {
		return false
	}
	// A literal that has its own context isn't an entry point, so its placeholder mustn't reach a target.
	hasOthersPlaceholder := slices.ContainsFunc(w.origins.at([]token.Pos{v.Pos()}), func(origin int) bool {
		return origin != background && origin != at.holder.id && w.functions[origin].HasPlaceholder
	})
	return !hasOthersPlaceholder && w.nilsOf(at.holder).at(v, at.call)&aNil == 0
}
