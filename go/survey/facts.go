package survey

import (
	"go/ast"
	"go/types"
	"slices"
)

// A write gives a cell a value. Several may share one value, if that has several results.
type write struct {
	to            cell
	typ           types.Type // A type switch's variable has none.
	value         ast.Expr   // A parameter, a range or a declaration may have none.
	isDeclaration bool
	isZero        bool
}

// writtenWith returns the writes that get the other results of w's value.
func (s *step) writtenWith(w write) []write {
	return slices.DeleteFunc(slices.Clone(s.writes), func(other write) bool {
		return w.value == nil || other.value != w.value || other.to == w.to
	})
}

func (s *step) overwrites(c cell) bool {
	if c.sort == oldVariable {
		return false
	}
	return s.closes != nil && spans(s.closes, c.at) ||
		slices.ContainsFunc(s.writes, func(w write) bool { return w.to == c || w.to == cell{at: c.at} })
}

func (s *step) declares(c cell) bool {
	return slices.ContainsFunc(s.writes, func(w write) bool { return w.to == c && w.isDeclaration })
}

// A logic says how facts of one kind move along a function's paths. Each holds on some path, whatever
// else does. The zero fact holds everywhere, so new ones come from that.
type logic[F comparable] interface {
	after(*step, F) []F
	// Only a fact about a cell that a literal writes comes back out of that literal.
	subject(F) cell
	withSubject(F, cell) F
	// later returns what holds for work that a step has postponed, if then has led to now at the exit.
	later(at *step, then, now F) F
}

// A point is a fact that may hold just before a step.
type point[F comparable] struct {
	step *step
	fact F
}

type search[F comparable] struct {
	logic[F]
	points []point[F]
	causes [][]int // for each point, those that lead straight to it
	index  map[point[F]]int
}

// pointsFrom returns all that may hold in a function and its literals, given its first step.
func pointsFrom[F comparable](first *step, rules logic[F]) []point[F] {
	s := &search[F]{logic: rules, index: map[point[F]]int{}}
	s.add(point[F]{step: first})
	for done := 0; done < len(s.points); {
		for ; done < len(s.points); done++ {
			s.advance(done)
		}
		for end := range done {
			s.runPostponed(end)
		}
	}
	return s.points
}

func (s *search[F]) add(p point[F], causes ...int) {
	at, isKnown := s.index[p]
	if !isKnown {
		at = len(s.points)
		s.index[p], s.points, s.causes = at, append(s.points, p), append(s.causes, nil)
	}
	s.causes[at] = append(s.causes[at], causes...)
}

func (s *search[F]) advance(from int) {
	at, before := s.points[from].step, s.points[from].fact
	facts := s.after(at, before)
	if subject := s.subject(before); before == *new(F) {
		facts = append(facts, before)
	} else if at.body.hasPostponed && at.declares(subject) {
		facts = append(facts, s.after(at, s.withSubject(before, subject.old()))...)
	}
	successors := at.successors()
	for _, fact := range facts {
		if at.passesOn(s.subject(fact)) {
			for _, next := range successors {
				s.add(point[F]{next, fact}, from)
			}
		}
	}
}

// runPostponed hands a fact at an exit to the work that was postponed on its way there.
func (s *search[F]) runPostponed(end int) {
	exit, now := s.points[end].step, s.points[end].fact
	if !exit.isExit() || !exit.body.hasPostponed {
		return
	}
	subject := s.subject(now).current()
	var last []int // before its variable was declared again, if it was
	reach([]int{end}, func(at int) []int {
		if s.subject(s.points[at].fact) != subject {
			return s.causes[at]
		}
		last = append(last, s.causes[at]...)
		return nil
	})
	reach(last, func(earlier int) []int {
		then := s.points[earlier]
		if then.step == exit.body.first || then.step.declares(subject) {
			return nil
		}
		if then.step.body == exit.body && then.step.postponed != nil {
			fact := s.later(then.step, then.fact, s.withSubject(now, subject))
			for _, start := range then.step.postponed.starts {
				s.add(point[F]{start, fact})
				// A subtest may have deferred a call before it paused.
				if paused, ok := s.index[point[F]{start, then.fact}]; ok && start.call != nil {
					s.add(point[F]{start, fact}, paused)
				}
			}
		}
		return s.causes[earlier]
	})
}
