package survey

import (
	"go/ast"
	"slices"
)

// findLentHooks marks each parameter that's handed a callback along with a context, and only calls it.
// Such a helper is judged at each call to it, so its callers' callbacks aren't joined to each other.
func (s *surveyor) findLentHooks() {
	isJudged := map[*function]bool{}
	for _, parameter := range s.functions {
		if !parameter.isHook() || !parameter.hook.isHanded || isJudged[parameter] {
			continue
		}
		// An interface's method only calls its callback if all of its implementations do.
		isOnlyCalled := true
		all := reach([]*function{parameter}, func(h *function) (next []*function) {
			isOnlyCalled = isOnlyCalled && !h.hook.isLeft
			for _, l := range h.links {
				switch {
				case l.way == byMatch && l.to.hook.isHanded, l.way == byValue && l.to.hook.isLocal:
					next = append(next, l.to)
				case l.way != byType:
					isOnlyCalled = false
				}
			}
			isOnlyCalled = isOnlyCalled && !slices.ContainsFunc(h.hook.calledIn, outlivesCall)
			return next
		})
		for _, h := range all {
			isJudged[h], h.hook.isLent = true, isOnlyCalled
		}
	}

	// A callback is still itself after a conversion.
	for _, h := range s.functions {
		if _, isCall := h.node.(*ast.CallExpr); isCall && slices.ContainsFunc(h.links, link.isLoan) {
			h.hook.isLent = true
		}
	}
}

func (l link) isLoan() bool { return l.way == byArgument && l.to.hook.isLent }

// outlivesCall reports whether a literal is stored, other than in local variables or by a helper.
func outlivesCall(literal *function) (outlives bool) {
	reach([]*function{literal}, func(f *function) (next []*function) {
		for _, l := range f.links {
			switch {
			case l.way == byType || l.to.hook.isHanded:
			case l.to.hook.isLocal:
				next = append(next, l.to)
			default:
				outlives = true
			}
		}
		return next
	})
	return outlives
}

// dropStoringCalls takes back the calls that a helper was supposed to make to a callback that it stores,
// wherever the calls through that hook show where its context really comes from.
func (s *surveyor) dropStoringCalls() {
	var calls []Call
	for at, call := range s.Calls {
		if set := s.storedBy[at]; set == nil || set.head.Pins != nil || set.hasUntracedCall {
			calls = append(calls, call)
		}
	}
	s.Calls = calls
}
