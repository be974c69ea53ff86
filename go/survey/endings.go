package survey

import (
	"go/ast"
	"go/types"
	"slices"
	"strings"
)

// A handle is a cell by which code can end a context, or find that it has ended.
type handle struct {
	cell cell
	role role
}

type role int

const (
	asContext  role = iota + 1 // that context, or one that it's made from
	asReturned                 // a value that was returned with such a context
	asDone                     // what its Done() returned
	asErr                      // what its Err() returned
)

// An ending says that a context ends in some phase of a function, or else that it would by a handle. The
// context has no cell once that's overwritten, but a deferred call may still have it.
type ending struct {
	of   cell
	by   handle
	when phase
	in   *body // that function, if the phase is still to come
}

// An endingReader follows a function's contexts, to see where its own code shows that one has ended.
type endingReader struct {
	parentReader
	isLate map[cellAtCall]bool
}

// hasEnded reports whether one of holder's variables may have ended by the time of a call.
func (s *fileSurveyor) hasEnded(holder *function, passed types.Object, call *ast.CallExpr) bool {
	if s.lateCalls[holder] == nil {
		r := endingReader{parentReader{fileSurveyor: s, holder: holder}, map[cellAtCall]bool{}}
		for _, p := range pointsFrom(s.stepsOf(holder)[0], r) {
			if p.step.call != nil && p.fact.when == already {
				r.markLate(p.fact.of, p.step.call)
			}
		}
		s.lateCalls[holder] = r.isLate
	}
	return s.lateCalls[holder][cellAtCall{cell{at: passed.Pos()}, call}]
}

// markLate has a placeholder that's an argument go with the call that it's given to.
func (r endingReader) markLate(c cell, call *ast.CallExpr) {
	r.isLate[cellAtCall{c, call}] = true
	for _, argument := range call.Args {
		if inner, ok := ast.Unparen(argument).(*ast.CallExpr); ok && r.isPlaceholder(inner) {
			r.isLate[cellAtCall{c, inner}] = true
		}
	}
}

func (r endingReader) subject(e ending) cell { return e.of }

func (r endingReader) withSubject(e ending, c cell) ending {
	e.of = c
	return e
}

// A deferred call is given its context at once, but a literal only reads the variable when it runs.
func (r endingReader) later(at *step, then, now ending) ending {
	work := at.postponed
	// Within a phase, what's postponed last runs first.
	if now.in == at.body && (now.when < work.when || now.when == work.when && then.when == never) {
		now = ending{of: now.of, when: already}
	}
	if work.call != nil && now.when == already {
		r.markLate(then.of, work.call)
	}
	return now
}

func (r endingReader) after(s *step, e ending) []ending {
	switch work := s.postpones(); {
	case e == ending{}:
		return r.madeBy(s)
	case s.writes != nil || s.closes != nil:
		return r.afterWrites(s, e)
	case s.test != nil:
		return r.afterTest(s, e)
	case e.when != never:
	case !s.isDeferred && r.endsAt(s, e.by):
		return []ending{e, e.ended()}
	case work != nil && r.endsIn(work, e.by):
		return []ending{e, {of: e.of, when: work.when, in: s.body}}
	}
	return []ending{e}
}

// ended only keeps a handle whose error a later test may look at.
func (e ending) ended() ending {
	if e.when = already; e.by.role == asReturned || e.by.role == asDone {
		e.by = handle{}
	}
	return e
}

// madeBy returns how the contexts that are new at a step can end.
func (r endingReader) madeBy(s *step) (found []ending) {
	if s == s.body.first {
		return []ending{{of: s.body.testContext(), when: beforeCleanups, in: s.body}}
	}
	for _, w := range s.writes {
		if !r.kind.isIn(w.typ) {
			continue
		}
		found = append(found, ending{of: w.to, by: handle{w.to, asContext}})
		for _, other := range s.writtenWith(w) {
			if !tellsOfFailure(other.typ) {
				found = append(found, ending{of: w.to, by: handle{other.to, asReturned}})
			}
		}
		// No step has made these.
		for _, parent := range slices.DeleteFunc(r.parents(s, w.value), r.holder.hasLocal) {
			found = append(found, r.afterWrites(s, ending{of: parent, by: handle{parent, asContext}})...)
		}
	}
	return found
}

func (r endingReader) afterWrites(s *step, e ending) (found []ending) {
	contexts, handles := []cell{e.of}, []handle{e.by}
	if s.overwrites(e.of) {
		contexts[0] = noCell
	}
	if s.overwrites(e.by.cell) {
		handles = nil
	}
	for _, w := range s.writes {
		if r.kind.isIn(w.typ) && slices.Contains(r.parents(s, w.value), e.of) {
			contexts = append(contexts, w.to)
		}
		if e.when == already && r.isErrOf(s, w.value, e) {
			handles = []handle{{w.to, asErr}}
		}
		for role := asContext; role <= asErr && e.when == never; role++ {
			if r.reads(s, w.value, e.by, role) {
				handles = append(handles, handle{w.to, role})
			}
		}
	}
	if handles == nil && e.when != never {
		handles = []handle{{}}
	}
	for _, of := range contexts {
		for _, by := range handles {
			found = append(found, ending{of, by, e.when, e.in})
		}
	}
	return found
}

func (r endingReader) afterTest(s *step, e ending) []ending {
	switch s.test.verdict(r.info, func(value ast.Expr) bool { return r.isErrOf(s, value, e) }) {
	case succeeded:
		if e.when == already {
			return nil
		}
	case failed, suspected:
		return []ending{e, e.ended()}
	}
	return []ending{e}
}

// isErrOf reports whether a value is an error that's only nil if an ending hasn't come.
func (r endingReader) isErrOf(s *step, value ast.Expr, e ending) bool {
	return r.reads(s, value, e.by, asErr) || e.when == already && r.reads(s, value, handle{e.of, asContext}, asErr)
}

// reads reports whether a value is taken from a handle, and can play a role in its place.
func (r endingReader) reads(s *step, value ast.Expr, from handle, as role) bool {
	if from.cell == noCell || from.role != asContext {
		return from.role == as && from.cell == r.cellOf(value)
	}
	switch call, isCall := ast.Unparen(value).(*ast.CallExpr); {
	case as == asReturned:
		return false
	case as == asDone:
		value = receiverOf(value, "Done")
	case as == asErr && isCall && r.isCallTo(call, "context", "Cause"):
		value = call.Args[0]
	case as == asErr:
		value = receiverOf(value, "Err")
	}
	return from.cell == r.contextIn(s, value)
}

// endsAt reports whether a step ends a handle's context, or waits until that has ended.
func (r endingReader) endsAt(s *step, by handle) bool {
	return s.call != nil && r.isEnder(s.call.Fun, by) || r.reads(s, s.channel, by, asDone) || r.reads(s, s.awaited, by, asContext)
}

func (r endingReader) endsIn(work *postponed, by handle) bool {
	return r.isEnder(work.function, by) || slices.ContainsFunc(stepsFrom(work.starts...), func(s *step) bool { return r.endsAt(s, by) })
}

// isEnder reports whether a function is the cancel that was returned with a context, or the Wait of a
// value that was.
func (r endingReader) isEnder(function ast.Expr, by handle) bool {
	if by.role != asReturned {
		return false
	}
	if r.cellOf(function) != by.cell {
		name, method := nameIn(function)
		return method != nil && name.Name == "Wait" && r.cellOf(method.X) == by.cell
	}
	signature, ok := r.info.TypeOf(function).Underlying().(*types.Signature)
	return ok && areErrors(signature.Params()) && areErrors(signature.Results()) ||
		strings.Contains(strings.ToLower(types.ExprString(function)), "cancel")
}

func areErrors(list *types.Tuple) bool {
	for variable := range list.Variables() {
		if !isError(variable.Type()) {
			return false
		}
	}
	return true
}
