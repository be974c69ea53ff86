package survey

import (
	"cmp"
	"go/ast"
	"go/token"
	"go/types"
	"slices"
	"sync"
)

// background stands among a context's origins for context.Background(). It sorts before the functions.
const background = -1

// A walk finds the calls, placeholders and function values in one declaration.
type walk struct {
	*fileSurveyor
	// These are names that are being called, and calls whose results are only being compared.
	isSettled map[ast.Node]bool
	// These are passed to something that isn't generic.
	isArgument map[ast.Node]bool

	// For each spot, the functions whose placeholders or own contexts it comes from.
	origins flow[int]
	// For each spot, the functions with a context parameter that it may be.
	callbacks flow[*function]
	// These are judged last, since an assignment counts wherever it is.
	calls []heldCall
	sites []heldSite
	// The declaration's context variables, which are only looked for if they're needed.
	variables func() []*types.Var
}

type heldCall struct {
	call   *ast.CallExpr
	holder func() *function
}

func (s *fileSurveyor) findUses(_ string, node ast.Node) {
	w := &walk{
		fileSurveyor: s, isSettled: map[ast.Node]bool{}, isArgument: map[ast.Node]bool{},
		origins: newFlow(cmp.Compare[int]), callbacks: newFlow(compareCallees),
		variables: sync.OnceValue(func() []*types.Var { return s.contextVariables(node) }),
	}
	w.settleComparisons(node)
	w.visit(node, nil, func() *function {
		if declaration, ok := node.(*ast.FuncDecl); ok {
			return s.declared[declaration.Name.Pos()]
		}
		if spec, ok := node.(*ast.ValueSpec); !ok || s.hooks[s.info.Defs[spec.Names[0]]] == nil {
			s.written[node].Form = "function"
		}
		return s.written[node]
	})
	for _, held := range w.calls {
		w.addCalls(held.call, held.holder)
	}
	for _, held := range w.sites {
		w.describeSite(held)
	}
}

// visit takes the function that holds root lazily, so that a variable only counts as one if it has to.
// literals are those around root that are part of that function.
func (w *walk) visit(root ast.Node, literals []*function, holder func() *function) {
	ast.Inspect(root, func(node ast.Node) bool {
		switch node := node.(type) {
		case *ast.FuncDecl:
			w.receive(holder(), holder().signature)
		case *ast.FuncLit:
			if literal := w.written[node]; literal.HasContext || literal.mayGain() {
				w.addSignature(literal, node.Type, holder())
				literal.Around = &holder().id
				w.receive(literal, literal.signature)
				w.callbacks.give(node.Pos(), literal)
				w.visit(node.Body, nil, func() *function { return literal })
			} else {
				w.visit(node.Body, append(slices.Clip(literals), literal), holder)
			}
			return false
		case *ast.AssignStmt:
			for i, left := range node.Lhs {
				w.assign(left, nth(node.Rhs, i))
			}
		case *ast.ValueSpec:
			for i, name := range node.Names {
				if node.Values != nil {
					w.assign(name, nth(node.Values, i))
				}
			}
		case *ast.RangeStmt:
			w.assign(node.Key, node.X)
			w.assign(node.Value, node.X)
		case *ast.CallExpr:
			sites := len(w.layout.Sites)
			if w.visitCall(node, holder); len(w.layout.Sites) > sites {
				w.sites = append(w.sites, heldSite{sites, node, holder(), literals})
			}
		case *ast.Ident:
			if used := w.functionNamed(node); used != nil && !w.isSettled[node] && !w.isStored[node] {
				used.pin("used_as_value", w.place(node))
			}
		}
		return true
	})
}

func (s *fileSurveyor) functionNamed(name *ast.Ident) *function {
	used, ok := s.info.Uses[name].(*types.Func)
	if !ok {
		return nil
	}
	if declared := s.declared[used.Pos()]; declared != nil {
		return declared
	}
	return s.standInFor(used)
}

func (s *fileSurveyor) isPlaceholder(call *ast.CallExpr) bool {
	name, _ := calledName(call)
	return s.info.Uses[name] == s.kind.placeholder
}

func (s *fileSurveyor) isBackground(call *ast.CallExpr) bool {
	return s.isCallTo(call, "context", "Background")
}

// isDefault reports whether a placeholder is only there for when holder's context is nil.
func (s *fileSurveyor) isDefault(holder *function, placeholder *ast.CallExpr) bool {
	return holder.carrier != nil && s.nilsOf(holder).isDefault(holder.carrier.variable, placeholder)
}

func (w *walk) visitCall(call *ast.CallExpr, holder func() *function) {
	name, selector := calledName(call)
	w.isSettled[name] = true
	if w.isBackground(call) {
		w.origins.give(call.Lparen, background)
	}
	if w.isPlaceholder(call) {
		if !w.isSettled[call] && !w.isDefault(holder(), call) {
			w.addPlaceholder(holder(), call, w.isArgument[call])
			w.origins.give(call.Lparen, holder().id)
			w.origins.inherit(call.Lparen, w.atHand(holder(), call)) // That's what will replace it.
		}
		return
	}
	if called := w.info.Uses[name]; called == nil || !isGeneric(called.Type()) {
		for _, argument := range call.Args {
			w.isArgument[ast.Unparen(argument)] = true
		}
	}
	w.calls = append(w.calls, heldCall{call, holder})
	if through := w.hookIn(call.Fun); through.mayGain() {
		w.addArgument(holder(), through.joined.callee, call, selector)
	}
	callee := w.functionNamed(name)
	if callee == nil {
		return
	}
	if !callee.HasContext {
		w.addArgument(holder(), callee, call, selector)
	}
	if w.isSpread(call) {
		callee.pin("spread_call", w.place(call))
	}
}

// addCalls records the function or the hook that a call names, and each callback that it passes a context to.
func (w *walk) addCalls(call *ast.CallExpr, holder func() *function) {
	add := func(callee *function, passed []token.Pos) {
		found := Call{Caller: holder().id, Origins: w.origins.at(passed), Line: w.line(call)}
		if found.IsFromBackground = slices.Contains(found.Origins, background); found.IsFromBackground {
			found.Origins = found.Origins[1:]
		}
		w.addCall(found, callee)
	}
	addThrough := func(through *function, passed []token.Pos) {
		add(through.joined.callee, passed)
		through.joined.hasUntracedCall = through.joined.hasUntracedCall || w.origins.at(passed) == nil
	}
	name, _ := calledName(call)
	switch callee, through := w.functionNamed(name), w.hookIn(call.Fun); {
	case w.isConversion(call):
		return
	case through.mayGain():
		add(through.joined.callee, w.atHand(holder(), call))
	case callee == nil:
		for _, callback := range w.callbacks.at(w.callbackSpot(call.Fun)) {
			add(callback, w.mentions(w.contextsPassed(call)...))
		}
		if through.takesContext() {
			addThrough(through, w.mentions(w.contextsPassed(call)...))
		}
	case callee.HasContext:
		add(callee, w.mentions(w.contextsPassed(call)...))
	default:
		add(callee, w.atHand(holder(), call))
	}

	// A helper is taken to call its callbacks with the contexts that it's given.
	for _, argument := range call.Args {
		callbacks := w.callbacks.at(w.callbackSpot(argument))
		through := w.hookIn(argument)
		if callbacks == nil && !through.takesContext() {
			continue
		}
		contexts := append(w.contextsPassed(call), w.contextsAmong(call.Args)...)
		if contexts == nil {
			continue
		}
		first := len(w.Calls)
		for _, callback := range callbacks {
			add(callback, w.mentions(contexts...))
		}
		if through.takesContext() {
			addThrough(through, w.mentions(contexts...))
		}
		if parameter := w.parameterOf[argument]; parameter.takesContext() && !parameter.hook.isLent {
			for at := first; at < len(w.Calls); at++ {
				w.storedBy[at] = parameter.joined
			}
		}
	}
}
