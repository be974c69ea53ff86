package survey

import (
	"go/ast"
	"go/token"
	"go/types"
	"slices"
)

// Context is explained in src/layout.stet.
type Context struct {
	HasEnded, IsReplaced bool
	Literals             []int
}

// A heldSite is a site whose context is still to be described, since an assignment counts wherever it is.
type heldSite struct {
	site     int // its position in the layout
	call     *ast.CallExpr
	holder   *function
	literals []*function // those around it that are part of holder
}

// describeSite says what could be passed at a site: its holder's context, or else one of its variables.
func (w *walk) describeSite(at heldSite) {
	site := &w.layout.Sites[at.site]
	site.Context = w.describe(w.passedAt(at.holder, at.call), at)
	if w.withVariables && site.Callee != nil && !at.holder.HasContext {
		if v := w.variableFor(at); v != nil {
			site.Variable = &Variable{Name: v.Name(), DeclaredAt: w.offset(v.Pos()), Context: w.describe(v, at)}
		}
	}
}

// describe takes the variable that's passed, or nil for the parameter that the holder would gain.
func (w *walk) describe(passed types.Object, at heldSite) Context {
	found := Context{
		HasEnded:   passed != nil && w.hasEnded(at.holder, passed, at.call),
		IsReplaced: w.isReplaced(at.holder, at.call),
	}
	for _, literal := range at.literals {
		if literal.StoredIn != nil && w.isFromAround(literal, passed, at.holder) {
			found.Literals = append(found.Literals, literal.id)
		}
	}
	return found
}

// isFromAround reports whether a context that's passed in a literal comes from around it. One that the
// literal declares does if it's made from its holder's, or in a holder with none, from an outer variable.
func (w *walk) isFromAround(literal *function, passed types.Object, holder *function) bool {
	if passed == nil || !spans(literal.node, passed.Pos()) {
		return true
	}
	if holder.HasContext {
		return slices.Contains(w.origins.at([]token.Pos{passed.Pos()}), holder.id)
	}
	var outer []token.Pos
	for _, v := range w.variables() {
		if v.Pos() < literal.node.Pos() && v.Parent().Contains(literal.node.Pos()) {
			outer = append(outer, v.Pos())
		}
	}
	return slices.Contains(w.origins.madeFrom(outer), passed.Pos())
}
