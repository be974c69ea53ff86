package survey

import (
	"go/ast"
	"go/token"
	"go/types"
)

// local returns the spot of the local variable or parameter that name stands for, if it does.
func (w *walk) local(name *ast.Ident) []token.Pos {
	object := w.info.ObjectOf(name)
	if object == nil {
		return []token.Pos{name.Pos()} // A type switch has a variable in each clause, all declared here.
	}
	if v, ok := object.(*types.Var); ok && !isStore(v) {
		return []token.Pos{v.Pos()}
	}
	return nil
}

// mentions returns the spots of the local variables, the placeholders and the calls of
// context.Background in some expressions.
func (w *walk) mentions(values ...ast.Expr) (spots []token.Pos) {
	for _, value := range values {
		for node := range ast.Preorder(value) {
			switch node := node.(type) {
			case *ast.Ident:
				spots = append(spots, w.local(node)...)
			case *ast.CallExpr:
				if w.isPlaceholder(node) || w.isBackground(node) {
					spots = append(spots, node.Lparen)
				}
			}
		}
	}
	return spots
}

func (w *walk) assign(to, value ast.Expr) {
	if whole := wholeOf(to); whole != nil {
		for _, variable := range w.local(whole) {
			w.origins.inherit(variable, w.mentions(value))
			if whole == ast.Unparen(to) {
				w.callbacks.inherit(variable, w.callbackSpot(value))
			}
		}
	}
}

// receive makes f the origin of the contexts that its signature gives it.
func (w *walk) receive(f *function, signature *types.Signature) {
	for variable := range signature.Params().Variables() {
		if w.kind.carries(signature, variable) {
			w.origins.give(variable.Pos(), f.id)
		}
	}
	if receiver := signature.Recv(); w.kind.isReceiver(receiver) {
		w.origins.give(receiver.Pos(), f.id)
	}
}

// contextsPassed returns what a call gives to the parameters, or the receiver, that take a context.
func (w *walk) contextsPassed(call *ast.CallExpr) (passed []ast.Expr) {
	signature, ok := w.info.TypeOf(call.Fun).Underlying().(*types.Signature)
	if !ok {
		return w.contextsAmong(call.Args) // Its type is a type parameter.
	}
	for i := range signature.Params().Len() {
		if call.Args != nil && w.kind.carries(signature, signature.Params().At(i)) {
			passed = append(passed, nth(call.Args, i))
		}
	}
	_, selector := calledName(call)
	if method := w.info.Selections[selector]; method != nil && method.Kind() == types.MethodVal {
		if w.kind.isReceiver(method.Obj().(*types.Func).Signature().Recv()) {
			passed = append(passed, selector.X)
		}
	}
	return passed
}

func (w *walk) contextsAmong(values []ast.Expr) (contexts []ast.Expr) {
	for _, value := range values {
		if w.kind.accepts(w.info.TypeOf(value)) {
			contexts = append(contexts, value)
		}
	}
	return contexts
}

// atHand returns the spot of the context that the plan would write at a call, if holder has one.
func (w *walk) atHand(holder *function, call *ast.CallExpr) []token.Pos {
	if passed := w.passedAt(holder, call); passed != nil {
		return []token.Pos{passed.Pos()}
	}
	return nil
}
