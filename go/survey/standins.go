package survey

import (
	"cmp"
	"go/types"
	"slices"
)

// A stand-in is an outside interface's method that takes a context. It isn't one of the survey's functions,
// so it has no id, and a call to it is recorded as a call to each of the module's methods that it may run.
func (f *function) isStandIn() bool { return f.standsFor.IsValid() }

// standInFor returns nil if used isn't such a method.
func (s *surveyor) standInFor(used *types.Func) *function {
	signature := used.Signature()
	if signature.Recv() == nil || !types.IsInterface(signature.Recv().Type()) {
		return nil
	}
	carrier := s.kind.carrierOf(signature)
	if carrier == nil || carrier.variable == signature.Recv() {
		return nil
	}
	return &function{Function: Function{HasContext: true}, standsFor: used.Pos(), carrier: carrier}
}

// addCall fills in a call's callee, which may be a stand-in. It needs the ties to have been found.
func (s *surveyor) addCall(call Call, callee *function) {
	callees := []int{callee.id}
	if callee.isStandIn() {
		callees = s.runBy(callee)
	}
	for _, id := range callees {
		call.Callee = id
		s.Calls = append(s.Calls, call)
	}
}

// runBy returns the methods that a stand-in may pass its context to.
func (s *surveyor) runBy(standIn *function) (ids []int) {
	for _, method := range s.implementations[standIn.standsFor] {
		if method.HasContext {
			ids = append(ids, method.id)
		}
	}
	slices.Sort(ids) // They were found in the order of Go's maps.
	return slices.Compact(ids)
}

// compareCallees puts the stand-ins first, and takes two for the same method to be the same.
func compareCallees(a, b *function) int {
	return cmp.Or(cmp.Compare(b.standsFor, a.standsFor), a.id-b.id)
}

// addStoredStandInCalls has a hook that holds a stand-in pass its context to that. It needs the hooks to
// have been joined.
func (s *surveyor) addStoredStandInCalls() {
	for _, standIn := range s.storedStandIns {
		if l := standIn.links[0]; !l.isLoan() && l.to.joined.head.HasContext {
			head := l.to.joined.head
			line := s.fset.PositionFor(head.node.Pos(), false).Line
			s.addCall(Call{Caller: head.id, Origins: []int{head.id}, Line: line}, standIn)
		}
	}
}
