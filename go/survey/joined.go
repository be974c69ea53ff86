package survey

import (
	"cmp"
	"go/ast"
	"go/token"
	"go/types"
	"slices"
)

// joined is a set of joined hooks, and all that's stored in them.
type joined struct {
	head *function   // the hook that stands for them, and has all of their pins
	all  []*function // in the survey's order

	isFollowed bool
	// What a call through them is a call to. Local variables have no line in a plan, so if they're all
	// that there is, this is one of the functions.
	callee *function
	// Whether a call through them passes a context that comes from nobody, and not from Background.
	hasUntracedCall bool
}

// isTied reports whether f takes part in a plan that follows its hooks.
func (f *function) isTied() bool { return !f.isHook() || f.hook.isListed || f.HasContext }

// mayGain reports whether f is a followed hook that has no context, or is stored in one.
func (f *function) mayGain() bool {
	return f != nil && f.joined != nil && f.joined.isFollowed && !f.joined.head.HasContext
}

// takesContext reports whether f is a followed hook that has a context already.
func (f *function) takesContext() bool {
	return f != nil && f.joined.isFollowed && f.joined.head.HasContext
}

// A link leads from a hook or a stored function to a hook that it's joined to.
type link struct {
	to  *function
	way way
}

type way int

const (
	byValue    way = iota // functions go along it
	byArgument            // the same, in a call
	byType                // it leads to a named type
	byMatch               // the two have to have the same type. There's a link back too.
)

func (f *function) link(to *function, way way) {
	if f == to {
		return
	}
	f.links = append(f.links, link{to, way})
	if way == byMatch {
		to.links = append(to.links, link{f, way})
	}
}

// linkToType makes a hook one with its named type, if it has one.
func (s *surveyor) linkToType(h *function) {
	switch _, owner := held(h.hook.typ); {
	case owner == nil:
	case s.hooks[owner] == nil:
		h.pin("foreign_type", h.Place)
	default:
		h.link(s.hooks[owner], byType)
	}
}

// open notes that a function enters or leaves f in a way that isn't followed, if f is a hook.
func (s *surveyor) open(f *function, at token.Pos) {
	if f.isHook() {
		f.pin("open_hook", s.placeOf(at))
	}
}

func (s *surveyor) openAll(t types.Type, at token.Pos) {
	for _, h := range s.hooksIn(t) {
		s.open(h, at)
	}
}

// variablesOf returns the variables whose types are the parts that takeApart returns, if there are any.
func variablesOf(t types.Type) []*types.Var {
	switch t := t.(type) {
	case *types.Tuple:
		return slices.Collect(t.Variables())
	case *types.Struct:
		return slices.Collect(t.Fields())
	}
	return nil
}

// hooksIn returns the hooks that can't change unless t does. A named struct's fields aren't among them.
func (s *surveyor) hooksIn(t types.Type) (found []*function) {
	var add func(types.Type)
	add = func(t types.Type) {
		if signature, owner := held(t); s.hooks[owner] != nil && !slices.Contains(found, s.hooks[owner]) {
			found = append(found, s.hooks[owner])
			add(signature)
		}
		t = types.Unalias(t)
		for _, variable := range variablesOf(t) {
			if h := s.hooks[variable.Origin()]; h != nil {
				found = append(found, h)
			}
		}
		_, parts := takeApart(t)
		for _, part := range parts {
			add(part)
		}
	}
	add(t)
	return found
}

// match takes two types that have to go on fitting each other, and joins the parameters, results and
// fields that are in the same place in both.
func (s *surveyor) match(first, second types.Type, at token.Pos) {
	a, b := types.Unalias(first), types.Unalias(second)
	if a == b {
		return
	}
	kindOfA, partsOfA := takeApart(a)
	kindOfB, partsOfB := takeApart(b)
	if kindOfA != kindOfB {
		a, b = a.Underlying(), b.Underlying()
		kindOfA, partsOfA = takeApart(a)
		kindOfB, partsOfB = takeApart(b)
	}
	if kindOfA != kindOfB || len(partsOfA) != len(partsOfB) { // One may be an interface, or a type parameter.
		s.openAll(first, at)
		s.openAll(second, at)
		return
	}
	others := variablesOf(b)
	for i, variable := range variablesOf(a) {
		if one, other := s.hooks[variable.Origin()], s.hooks[others[i].Origin()]; one != nil && other != nil {
			one.link(other, byMatch)
		} else {
			s.open(one, at)
			s.open(other, at)
		}
	}
	for i := range partsOfA {
		s.match(partsOfA[i], partsOfB[i], at)
	}
}

// joinHooks gathers the hooks into sets, once all of their links have been found.
func (s *surveyor) joinHooks() {
	s.findLentHooks()
	neighbors := map[*function][]*function{}
	for _, f := range s.functions {
		for _, l := range f.links {
			if !l.isLoan() && !(l.way == byType && f.hook.isLent) {
				neighbors[f], neighbors[l.to] = append(neighbors[f], l.to), append(neighbors[l.to], f)
			}
		}
	}
	for _, first := range s.functions {
		if !first.isHook() || first.joined != nil {
			continue
		}
		set := &joined{head: first, all: reach([]*function{first}, func(f *function) []*function { return neighbors[f] })}
		slices.SortFunc(set.all, func(a, b *function) int { return a.id - b.id })
		set.head = cmp.Or(set.first(func(f *function) bool { return f.isHook() && f.isTied() }), first)
		for _, f := range set.all {
			f.joined, f.Joined = set, &set.head.id
			if f.isHook() && f != set.head {
				for _, pin := range f.Pins {
					set.head.pin(pin.Reason, pin.Subject)
				}
				f.Pins = nil
			}
		}
	}
}

// findSignatureHooks notes the hooks in each signature.
func (s *surveyor) findSignatureHooks() {
	for _, f := range s.functions {
		if f.signature == nil {
			continue
		}
		for _, h := range s.hooksIn(f.signature) {
			if !slices.Contains(f.Keeps, *h.Joined) {
				f.Keeps = append(f.Keeps, *h.Joined)
			}
		}
	}
}

func (set *joined) first(suits func(*function) bool) *function {
	if at := slices.IndexFunc(set.all, suits); at >= 0 {
		return set.all[at]
	}
	return nil
}

// follow makes joined hooks to what's stored in them as an interface's method is to its implementations.
func (s *surveyor) follow(set *joined) {
	set.isFollowed, set.callee = true, set.head
	if !set.head.isTied() {
		isNamed := func(f *function) bool { return f.Form == "function" }
		set.callee = cmp.Or(set.first(isNamed), set.first((*function).isTied), set.head)
	}
	for _, f := range set.all {
		if f.isTied() && f != set.callee {
			s.Ties = append(s.Ties, Tie{set.callee.id, f.id})
		}
	}
}

// hookIn returns the hook that a value is read from, if any.
func (s *fileSurveyor) hookIn(value ast.Expr) *function {
	if holder := s.slotOf[ast.Unparen(value)].holder; holder.isHook() {
		return holder
	}
	return nil
}
