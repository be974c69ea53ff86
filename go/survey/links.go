package survey

import (
	"go/token"
	"go/types"
	"slices"
)

// A link leads from a hook or a stored function to a hook that it's joined to.
type link struct {
	to  *function
	way way
}

type way int

const (
	byValue    way = iota // functions go along it
	byArgument            // the same, in a call
	byType                // it leads to a named type
	byMatch               // the two have to have the same type. There's a link back too.
)

func (f *function) link(to *function, way way) {
	if f == to {
		return
	}
	f.links = append(f.links, link{to, way})
	if way == byMatch {
		to.links = append(to.links, link{f, way})
	}
}

// linkToType makes a hook one with its named type, if it has one.
func (s *surveyor) linkToType(h *function) {
	switch _, owner := held(h.hook.typ); {
	case owner == nil:
	case s.hooks[owner] == nil:
		h.pin("foreign_type", h.Place)
	default:
		h.link(s.hooks[owner], byType)
	}
}

// open notes that a function enters or leaves f in a way that isn't followed, if f is a hook.
func (s *surveyor) open(f *function, at token.Pos) {
	if f.isHook() {
		f.pin("open_hook", s.placeOf(at))
	}
}

func (s *surveyor) openAll(t types.Type, at token.Pos) {
	for _, h := range s.hooksIn(t) {
		s.open(h, at)
	}
}

// hooksIn returns the hooks that can't change unless t does. A named struct's fields aren't among them.
func (s *surveyor) hooksIn(t types.Type) (found []*function) {
	var add func(types.Type)
	add = func(t types.Type) {
		if signature, owner := held(t); s.hooks[owner] != nil && !slices.Contains(found, s.hooks[owner]) {
			found = append(found, s.hooks[owner])
			add(signature)
		}
		t = types.Unalias(t)
		for _, variable := range variablesOf(t) {
			if h := s.hooks[variable.Origin()]; h != nil {
				found = append(found, h)
			}
		}
		_, parts := takeApart(t)
		for _, part := range parts {
			add(part)
		}
	}
	add(t)
	return found
}

// match takes two types that have to go on fitting each other, and joins the parameters, results and
// fields that are in the same place in both.
func (s *surveyor) match(first, second types.Type, at token.Pos) {
	a, b := types.Unalias(first), types.Unalias(second)
	if a == b {
		return
	}
	kindOfA, partsOfA := takeApart(a)
	kindOfB, partsOfB := takeApart(b)
	if kindOfA != kindOfB {
		a, b = a.Underlying(), b.Underlying()
		kindOfA, partsOfA = takeApart(a)
		kindOfB, partsOfB = takeApart(b)
	}
	if kindOfA != kindOfB || len(partsOfA) != len(partsOfB) { // One may be an interface, or a type parameter.
		s.openAll(first, at)
		s.openAll(second, at)
		return
	}
	others := variablesOf(b)
	for i, variable := range variablesOf(a) {
		if one, other := s.hooks[variable.Origin()], s.hooks[others[i].Origin()]; one != nil && other != nil {
			one.link(other, byMatch)
		} else {
			s.open(one, at)
			s.open(other, at)
		}
	}
	for i := range partsOfA {
		s.match(partsOfA[i], partsOfB[i], at)
	}
}
