package survey

import (
	"go/ast"
	"slices"
)

// A requestReader finds the strangers in a handler: the variables that may hold a request or a context
// that isn't made from its own request.
type requestReader struct {
	parentReader
	strangersAt map[*step][]cell // those found so far, before each step that writes
}

// isReplaced reports whether holder is a handler whose request may be another by the time of a call.
func (s *fileSurveyor) isReplaced(holder *function, call *ast.CallExpr) bool {
	if holder.carrier == nil || !holder.carrier.isRequest {
		return false
	}
	if s.replacedAt[holder] == nil {
		s.replacedAt[holder] = map[*ast.CallExpr]bool{}
		r := requestReader{parentReader{fileSurveyor: s, holder: holder, countsEveryReceiver: true}, map[*step][]cell{}}
		for _, p := range pointsFrom(s.stepsOf(holder)[0], r) {
			if p.step.call != nil && p.fact == r.request() {
				s.replacedAt[holder][p.step.call] = true
			}
		}
	}
	return s.replacedAt[holder][call]
}

func (r requestReader) request() cell { return cell{at: r.holder.carrier.variable.Pos()} }

func (r requestReader) subject(stranger cell) cell { return stranger }

func (r requestReader) withSubject(_, stranger cell) cell { return stranger }

func (r requestReader) later(_ *step, _, now cell) cell { return now }

func (r requestReader) after(s *step, stranger cell) (found []cell) {
	if stranger != noCell && !s.overwrites(stranger) {
		found = append(found, stranger)
	}
	if s.writes != nil {
		r.strangersAt[s] = append(r.strangersAt[s], stranger)
	}
	isOwn := func(c cell) bool { return !slices.Contains(r.strangersAt[s], c) }
	for _, w := range s.writes {
		if !r.kind.isIn(w.typ) || w.isZero || w.isDeclaration && w.to == r.request() {
			continue
		}
		// It's a stranger if all that it's made from are, and only a local variable can be anything else.
		parents := slices.DeleteFunc(r.parents(s, w.value), func(c cell) bool { return !r.holder.hasLocal(c) })
		isCause := slices.Contains(parents, stranger) || len(parents) == 0 && stranger == noCell
		if isCause && !slices.ContainsFunc(parents, isOwn) {
			found = append(found, w.to)
		}
	}
	return found
}
