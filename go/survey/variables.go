package survey

import (
	"go/ast"
	"go/token"
	"go/types"
	"slices"
)

// Variable is explained in src/layout.stet.
type Variable struct {
	Name       string
	DeclaredAt int
	HasEnded   bool
	Literals   []int
}

// A bareSite is an argument that a call would need, in a function that has no context.
type bareSite struct {
	site     int // its position in the layout
	call     *ast.CallExpr
	holder   *function
	literals []*function // those around it that are part of holder
}

// addVariables gives each of a declaration's bare sites the variable that could be passed there, if any.
func (w *walk) addVariables(declaration ast.Node) {
	if w.bareSites == nil {
		return
	}
	all := w.contextVariables(declaration)
	for _, bare := range w.bareSites {
		if at := slices.IndexFunc(all, func(v *types.Var) bool { return w.canPass(v, bare) }); at >= 0 {
			v := all[at]
			w.layout.Sites[bare.site].Variable = &Variable{
				Name: v.Name(), DeclaredAt: w.offset(v.Pos()), HasEnded: w.isLate(bare.holder, v, bare.call),
				Literals: w.literalsKeeping(v, bare.literals, all),
			}
		}
	}
}

// contextVariables returns the local variables that have exactly the context type, last declared first.
func (w *walk) contextVariables(declaration ast.Node) (found []*types.Var) {
	for node := range ast.Preorder(declaration) {
		if scope := w.info.Scopes[node]; scope != nil {
			for _, name := range scope.Names() {
				if v, ok := scope.Lookup(name).(*types.Var); ok && types.Identical(v.Type(), w.kind.typ) {
					found = append(found, v)
				}
			}
		}
	}
	slices.SortStableFunc(found, func(a, b *types.Var) int { return int(b.Pos() - a.Pos()) })
	return found
}

func (w *walk) canPass(v *types.Var, at bareSite) bool {
	paren := at.call.Lparen
	isNamed := v.Pos() < paren && v.Parent().Contains(paren) && w.meaning(v.Name(), paren) == v
	if !isNamed || !spans(at.holder.node, v.Pos()) || w.keepsPlaceholder[v.Pos()] {
		return false
	}
	// A literal that has its own context isn't an entry point, so its placeholder mustn't reach a target.
	hasOthersPlaceholder := slices.ContainsFunc(w.origins.at([]token.Pos{v.Pos()}), func(origin int) bool {
		return origin != background && origin != at.holder.id && w.functions[origin].HasPlaceholder
	})
	return !hasOthersPlaceholder && w.nilsOf(at.holder).at(v, at.call)&aNil == 0
}

// literalsKeeping returns the stored literals for which v is a context from around them, or is made from
// one. all are the declaration's context variables.
func (w *walk) literalsKeeping(v *types.Var, literals []*function, all []*types.Var) (found []int) {
	for _, literal := range literals {
		if literal.StoredIn == nil {
			continue
		}
		var around []token.Pos
		for _, other := range all {
			if other.Pos() < literal.node.Pos() && other.Parent().Contains(literal.node.Pos()) {
				around = append(around, other.Pos())
			}
		}
		if slices.Contains(w.origins.madeFrom(around), v.Pos()) {
			found = append(found, literal.id)
		}
	}
	return found
}
