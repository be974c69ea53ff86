package survey

import (
	"cmp"
	"go/ast"
	"slices"
)

// A hookSet is some joined hooks, and all that's stored in them.
type hookSet struct {
	head *function   // the hook that stands for them, and has all of their pins
	all  []*function // in the survey's order

	isFollowed bool
	// What a call through them is a call to. Local variables have no line in a plan, so if they're all
	// that there is, this is one of the functions.
	callee *function
	// Whether a call through them passes a context that comes from nobody, and not from Background.
	hasUntracedCall bool
}

// isTied reports whether f takes part in a plan that follows its hooks.
func (f *function) isTied() bool { return !f.isHook() || f.hook.isListed || f.HasContext }

// mayGain reports whether f is a followed hook that has no context, or is stored in one.
func (f *function) mayGain() bool {
	return f != nil && f.joined != nil && f.joined.isFollowed && !f.joined.head.HasContext
}

// takesContext reports whether f is a followed hook that has a context already.
func (f *function) takesContext() bool {
	return f != nil && f.joined.isFollowed && f.joined.head.HasContext
}

// joinHooks gathers the hooks into sets, once all of their links have been found.
func (s *surveyor) joinHooks() {
	s.findLentHooks()
	neighbors := map[*function][]*function{}
	for _, f := range s.functions {
		for _, l := range f.links {
			if !l.isLoan() && !(l.way == byType && f.hook.isLent) {
				neighbors[f], neighbors[l.to] = append(neighbors[f], l.to), append(neighbors[l.to], f)
			}
		}
	}
	for _, first := range s.functions {
		if !first.isHook() || first.joined != nil {
			continue
		}
		set := &hookSet{head: first, all: reach([]*function{first}, func(f *function) []*function { return neighbors[f] })}
		slices.SortFunc(set.all, func(a, b *function) int { return a.id - b.id })
		set.head = cmp.Or(set.first(func(f *function) bool { return f.isHook() && f.isTied() }), first)
		for _, f := range set.all {
			f.joined, f.Joined = set, &set.head.id
			if f.isHook() && f != set.head {
				for _, pin := range f.Pins {
					set.head.pin(pin.Reason, pin.Subject)
				}
				f.Pins = nil
			}
		}
	}
}

// findSignatureHooks notes the hooks in each signature.
func (s *surveyor) findSignatureHooks() {
	for _, f := range s.functions {
		if f.signature == nil {
			continue
		}
		for _, h := range s.hooksIn(f.signature) {
			if !slices.Contains(f.Keeps, *h.Joined) {
				f.Keeps = append(f.Keeps, *h.Joined)
			}
		}
	}
}

func (set *hookSet) first(suits func(*function) bool) *function {
	if at := slices.IndexFunc(set.all, suits); at >= 0 {
		return set.all[at]
	}
	return nil
}

// follow makes joined hooks to what's stored in them as an interface's method is to its implementations.
func (s *surveyor) follow(set *hookSet) {
	set.isFollowed, set.callee = true, set.head
	if !set.head.isTied() {
		isNamed := func(f *function) bool { return f.Form == "function" }
		set.callee = cmp.Or(set.first(isNamed), set.first((*function).isTied), set.head)
	}
	for _, f := range set.all {
		if f.isTied() && f != set.callee {
			s.Ties = append(s.Ties, Tie{set.callee.id, f.id})
		}
	}
}

// hookIn returns the hook that a value is read from, if any.
func (s *fileSurveyor) hookIn(value ast.Expr) *function {
	if holder := s.slotOf[ast.Unparen(value)].holder; holder.isHook() {
		return holder
	}
	return nil
}
