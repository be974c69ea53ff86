package survey

import "slices"

// withDeadCode adds the code that's only dead after a stub or a t.Skip, since that may be removed. No
// path leads from there to code that's alive.
func (t *tracer) withDeadCode(steps []*step) []*step {
	isAlive := map[*step]bool{}
	dead := func(all []*step) []*step {
		return slices.DeleteFunc(slices.Clone(all), func(s *step) bool { return isAlive[s] })
	}
	for _, call := range t.calls {
		after := t.deadAfter[call]
		if after == nil {
			continue
		}
		for _, s := range steps[len(isAlive):] {
			isAlive[s] = true
		}
		if isAlive[call] {
			call.next = append(call.next, after)
			steps = append(steps, reach([]*step{after}, func(s *step) []*step {
				s.next, s.literals = dead(s.next), dead(s.literals)
				return s.onward()
			})...)
		}
	}
	return steps
}

// finish ends the path at a call that doesn't return.
func (t *tracer) finish(call *step) {
	if call.fate = t.fateOf(call.call); call.fate == returns {
		return
	}
	if call.fate == unwinds {
		t.add(t.body.exit)
	}
	t.at = &step{body: t.body}
	name, _ := calledName(call.call)
	if from := t.info.Uses[name].Pkg(); t.isOwn[from] || from != nil && from.Path() == "testing" {
		t.deadAfter[call] = t.at
	}
}
