package survey

import (
	"go/ast"
	"slices"
)

// A capture is a site inside a literal that has no context of its own, and may outlive its holder's.
type capture struct {
	site    int // its position in the layout
	call    *ast.CallExpr
	holder  *function
	literal *function
}

// noteCaptures notes the literals that are around the newest site.
func (w *walk) noteCaptures(call *ast.CallExpr, holder *function, literals []*function) {
	for _, literal := range literals {
		if literal.StoredIn != nil {
			w.captures = append(w.captures, capture{len(w.layout.Sites) - 1, call, holder, literal})
		}
	}
}

// addCapture passes over a context that the literal makes for itself, unless that's from its holder's.
func (w *walk) addCapture(c capture) {
	passed := w.passedAt(c.holder, c.call)
	isOwn := passed != nil && spans(c.literal.node, passed.Pos())
	if !isOwn || slices.Contains(w.origins.at(w.atHand(c.holder, c.call)), c.holder.id) {
		site := &w.layout.Sites[c.site]
		site.Literals = append(site.Literals, c.literal.id)
	}
}
