package survey

import (
	"go/token"
	"go/types"
	"slices"
)

// standInFor returns a function to record calls to, if used is an outside interface's method that
// takes a context. It isn't one of the survey's. Its id is the method's position, negated.
func (s *surveyor) standInFor(used *types.Func) *function {
	signature := used.Signature()
	if signature.Recv() == nil || !types.IsInterface(signature.Recv().Type()) {
		return nil
	}
	carrier := s.kind.carrierOf(signature)
	if carrier == nil || carrier.variable == signature.Recv() {
		return nil
	}
	return &function{Function: Function{HasContext: true}, id: -int(used.Pos()), carrier: carrier}
}

// replaceStandIns turns each call to a stand-in into calls to the methods that it may run.
func (s *surveyor) replaceStandIns() {
	var calls []Call
	for _, call := range s.Calls {
		if call.Callee >= 0 {
			calls = append(calls, call)
			continue
		}
		var callees []int
		for _, method := range s.implementations[token.Pos(-call.Callee)] {
			if method.HasContext {
				callees = append(callees, method.id)
			}
		}
		slices.Sort(callees) // They were found in the order of Go's maps.
		for _, callee := range slices.Compact(callees) {
			call.Callee = callee
			calls = append(calls, call)
		}
	}
	s.Calls = calls
}
