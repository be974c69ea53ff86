package survey

import (
	"go/ast"
	"go/types"
	"slices"
)

// A keeper may hold a function, and so the context that's in it. It's a literal's *function, a local
// variable's position, a store's *types.Var, an input or an output.
type keeper any

// These are a parameter and a result of a *function, or an argument and a result of an *ast.CallExpr.
type (
	input struct {
		of    any
		index int
	}
	output input
)

// asReceiver is a receiver's index among the inputs.
const asReceiver = -1

func keeperOf(v *types.Var) keeper {
	if isStore(v) {
		return v.Origin()
	}
	return v.Pos()
}

// routes say where a literal may end up. Unlike joins they go one way, and only lead to a warning.
type routes struct {
	next     map[keeper][]keeper
	calleeOf map[any]*function // by call
	callsTo  map[any][]*ast.CallExpr
}

func (r *routes) link(from, to keeper) { r.next[from] = append(r.next[from], to) }

func (r *routes) send(sources []keeper, to ...keeper) {
	for _, from := range sources {
		r.next[from] = append(r.next[from], to...)
	}
}

// findRoutes needs the ties and the joined hooks, since a call may go by way of either.
func (s *surveyor) findRoutes() *routes {
	r := &routes{map[keeper][]keeper{}, map[any]*function{}, map[any][]*ast.CallExpr{}}
	for _, file := range s.files {
		followMoves(file, router{file, r})
	}
	for _, tie := range s.Ties {
		r.forward(s.functions[tie.First], s.functions[tie.Second])
	}
	for _, f := range s.functions {
		if f.joined != nil && !f.isHook() {
			r.forward(f.joined.head, f)
		}
	}
	return r
}

// forward makes a call to an interface's method, or through a hook, a call to a function that it may run.
func (r *routes) forward(from, to *function) {
	for i := asReceiver; i < from.signature.Params().Len(); i++ {
		r.link(input{from, i}, input{to, i})
	}
	for i := range from.signature.Results().Len() {
		r.link(output{to, i}, output{from, i})
	}
}

// storesOf returns the stores that a literal may reach. What a function is given only comes back out at
// the call that gave it, so a wrapper's callers are kept apart.
func (r *routes) storesOf(literal *function) (stores []*types.Var) {
	type visit struct {
		at keeper
		by input // the argument that brought it into this function, if one did
	}
	for hasGrown := true; hasGrown; {
		stores, hasGrown = nil, false
		reach([]visit{{at: literal}}, func(v visit) (onward []visit) {
			for _, next := range r.next[v.at] {
				onward = append(onward, visit{next, v.by})
			}
			switch at := v.at.(type) {
			case *types.Var:
				stores = append(stores, at)
			case input:
				if callee := r.calleeOf[at.of]; callee != nil {
					onward = append(onward, visit{input{callee, at.index}, at})
				}
			case output:
				returned := keeper(output{v.by.of, at.index})
				if v.by.of == nil {
					for _, call := range r.callsTo[at.of] {
						onward = append(onward, visit{at: output{call, at.index}})
					}
				} else if at.of == r.calleeOf[v.by.of] && !slices.Contains(r.next[v.by], returned) {
					r.link(v.by, returned)
					hasGrown = true
				}
			}
			return onward
		})
	}
	return stores
}
