package survey

import (
	"go/ast"
	"go/types"
	"slices"
)

// A holding is the set of things that a variable may hold at some point. It's empty in dead code.
type holding uint8

const (
	aValue holding = 1 << iota
	aNil
	// This is a value, unless the function doubts the write that gave it somewhere.
	untested
	// This is a nil that a caller writes out. Unlike aNil, any default for nil rules it out.
	aCallersNil
)

// An untestedWrite is where a variable was given something untested.
type untestedWrite struct {
	step    *step
	of      cell
	outcome cell // an error or a bool that came along with it
}

type nilFact struct {
	of      cell
	held    holding
	from    untestedWrite
	isStale bool // whether its outcome has been overwritten
}

// A nilReader follows a function's context variables, to see where its own code, or a call to it, shows
// that one may be nil. Any other context is taken to have a value.
type nilReader struct {
	*fileSurveyor
	holder     *function
	mayCompare bool // whether it compares anything but an error with nil

	atCall     map[cellAtCall]holding
	isDoubted  map[untestedWrite]bool // whether it's compared with nil, or its outcome is tested
	areSame    map[cellPair]bool
	assignedTo map[ast.Expr]cell
	valuesOf   map[cell][]ast.Expr
}

type cellAtCall struct {
	cell cell
	call *ast.CallExpr
}

// nilsOf returns what holder's code shows about its variables.
func (s *fileSurveyor) nilsOf(holder *function) *nilReader {
	if s.nils[holder] != nil {
		return s.nils[holder]
	}
	r := &nilReader{
		fileSurveyor: s, holder: holder, atCall: map[cellAtCall]holding{}, isDoubted: map[untestedWrite]bool{},
		areSame: map[cellPair]bool{}, assignedTo: map[ast.Expr]cell{}, valuesOf: map[cell][]ast.Expr{},
	}
	s.nils[holder] = r
	for _, at := range s.stepsOf(holder) {
		if at.test != nil && s.info.Types[at.test.right].IsNil() && s.info.TypeOf(at.test.left) != errorType {
			r.mayCompare = true
		}
		for _, w := range at.writes {
			if w.value != nil && w.to.isVariable() {
				r.assignedTo[w.value], r.valuesOf[w.to] = w.to, append(r.valuesOf[w.to], w.value)
			}
		}
	}
	points := pointsFrom(s.stepsOf(holder)[0], r)
	r.doubtCompared(points)
	for _, p := range points {
		held := p.fact.held
		if held == aCallersNil || held == untested && r.isDoubted[p.fact.from] {
			held = aValue | aNil
		} else if held == untested {
			held = aValue
		}
		if p.step.call != nil {
			r.atCall[cellAtCall{p.fact.of, p.step.call}] |= held
		}
	}
	return r
}

// at returns what a variable may hold at a call, in terms of aValue and aNil.
func (r *nilReader) at(variable *types.Var, call *ast.CallExpr) holding {
	return r.atCall[cellAtCall{cell{at: variable.Pos()}, call}]
}

// doubtCompared takes a comparison with nil to be about the value that the variable was declared with, or
// the only one that it can have. So in a loop, it isn't about the default that it leads to.
func (r *nilReader) doubtCompared(points []point[nilFact]) {
	compared := map[*step][]nilFact{}
	for _, p := range points {
		if r.comparesWithNil(p.step, p.fact.of) {
			compared[p.step] = append(compared[p.step], p.fact)
		}
	}
	for _, facts := range compared {
		isOnly := !slices.ContainsFunc(facts, func(f nilFact) bool { return f.from.step != facts[0].from.step })
		for _, f := range facts {
			if f.held == untested && (isOnly || f.from.step.declares(f.of)) {
				r.isDoubted[f.from] = true
			}
		}
	}
}

func (r *nilReader) comparesWithNil(s *step, c cell) bool {
	return s.test != nil && r.info.Types[s.test.right].IsNil() && r.isCopy(s, s.test.left, c)
}

func (r *nilReader) subject(f nilFact) cell { return f.of }

func (r *nilReader) withSubject(f nilFact, c cell) nilFact {
	f.of = c
	return f
}

func (r *nilReader) later(_ *step, _, now nilFact) nilFact { return now }

func (r *nilReader) after(s *step, f nilFact) (facts []nilFact) {
	switch {
	case f.of == noCell:
		for _, w := range s.writes {
			if r.isFollowed(w) {
				facts = append(facts, r.given(s, w)...)
			}
		}
		return facts
	case f.held == aCallersNil && s.choice != nil && r.hasDefault(s.choice, f.of):
		return nil
	case r.comparesWithNil(s, f.of) && s.test.holds:
		return []nilFact{{of: f.of, held: aNil}}
	case r.comparesWithNil(s, f.of):
		return []nilFact{{of: f.of, held: aValue}}
	}
	for _, f := range r.afterOutcome(s, f) {
		if !s.overwrites(f.of) {
			facts = append(facts, f)
		}
		for _, w := range s.writes {
			if r.cellOf(w.value) == f.of && r.isFollowed(w) {
				facts = append(facts, r.withSubject(f, w.to))
			}
		}
	}
	return facts
}

func (r *nilReader) isFollowed(w write) bool { return r.holder.hasLocal(w.to) && r.kind.isIn(w.typ) }

// given returns what a write puts in its variable, apart from what it copies from another.
func (r *nilReader) given(s *step, w write) (facts []nilFact) {
	call, isCall := w.value.(*ast.CallExpr)
	switch {
	case w.isZero || r.writesNil(w.value):
		return []nilFact{{of: w.to, held: aNil}}
	case w.isDeclaration:
	case r.isFollowed(write{to: r.cellOf(w.value), typ: r.info.TypeOf(w.value)}):
		return nil
	case isCall && (r.isPlaceholder(call) || r.packageCalled(call) == "context"):
		return []nilFact{{of: w.to, held: aValue}}
	}
	for _, other := range s.writtenWith(w) {
		if tellsOfFailure(other.typ) {
			facts = append(facts, nilFact{of: w.to, held: untested, from: untestedWrite{s, w.to, other.to}})
		}
	}
	if facts == nil && r.mayCompare {
		facts = []nilFact{{of: w.to, held: untested, from: untestedWrite{s, w.to, noCell}}}
	} else if facts == nil {
		facts = []nilFact{{of: w.to, held: aValue}} // It's quicker not to tell the writes apart.
	}
	if w.isDeclaration && r.holder.NilCall != nil && w.to.at == r.holder.carrier.variable.Pos() {
		facts = append(facts, nilFact{of: w.to, held: aCallersNil})
	}
	return facts
}

// afterOutcome applies what a step does with the error or the bool that came with a value.
func (r *nilReader) afterOutcome(s *step, f nilFact) (facts []nilFact) {
	outcome := f.from.outcome
	if outcome == noCell || f.isStale {
		return []nilFact{f}
	}
	isOutcome := func(value ast.Expr) bool { return r.isCopy(s, value, outcome) }
	if s.test != nil {
		switch s.test.verdict(r.info, isOutcome) {
		case succeeded:
			f = nilFact{of: f.of, held: aValue}
		case failed, undecided:
			r.isDoubted[f.from], f.held = true, aValue|aNil
		case suspected:
			f.held = aValue | aNil
		}
	}
	if s.call != nil && r.testsError(s.call) && slices.ContainsFunc(s.call.Args, isOutcome) {
		r.isDoubted[f.from] = true
	}
	isStale := s.overwrites(outcome)
	for _, w := range s.writes {
		switch asserted, isAsserted := w.value.(*ast.TypeAssertExpr); {
		case isAsserted && isOutcome(asserted.X):
			r.isDoubted[f.from] = true
		case w.to == outcome:
			isStale = !r.keepsOutcome(w.value, f)
		case r.cellOf(w.value) == outcome:
			copied := f
			copied.from.outcome = w.to
			facts = append(facts, copied)
		}
	}
	f.isStale = isStale
	return append(facts, f)
}

// keepsOutcome reports whether a new value for an outcome still says the same. A helper is taken to wrap
// an error that's untested, but may be putting up with one that has been found.
func (r *nilReader) keepsOutcome(value ast.Expr, f nilFact) bool {
	call, isCall := value.(*ast.CallExpr)
	isWrapped := isCall && r.isMentioned(f.from.outcome, call) && (f.held == untested || r.isCallTo(call, "fmt", "Errorf"))
	return isWrapped || r.cellOf(value) == f.from.outcome
}

// testsError reports whether a call is one such as errors.Is or os.IsNotExist.
func (r *nilReader) testsError(call *ast.CallExpr) bool {
	from := r.packageCalled(call)
	return (from == "errors" || from == "os") && isBool(r.info.TypeOf(call)) || r.isCallTo(call, "errors", "AsType")
}

// A cellPair is two cells, just before a step.
type cellPair struct {
	step *step
	a, b cell
}

// isCopy reports whether a value is a cell, or is sure to hold the same by the time of a step.
func (r *nilReader) isCopy(s *step, value ast.Expr, c cell) bool {
	asked := cellPair{s, r.cellOf(value), c}
	if asked.a == noCell || c == noCell || asked.a == c {
		return c != noCell && asked.a == c
	}
	isSame, isKnown := r.areSame[asked]
	if isKnown {
		return isSame
	}
	isSame = true
	reach([]cellPair{asked}, func(pair cellPair) (earlier []cellPair) {
		isSame = isSame && pair.step.previous != nil
		for _, previous := range pair.step.previous {
			a, b := r.copiedFrom(previous, pair.a), r.copiedFrom(previous, pair.b)
			if isSame = isSame && a != noCell && b != noCell; isSame && a != b {
				earlier = append(earlier, cellPair{previous, a, b})
			}
		}
		return earlier
	})
	r.areSame[asked] = isSame
	return isSame
}

// copiedFrom returns the cell that held, before a step, what c holds after it. Other code may change any
// but a local variable, so a copy of anything else doesn't count.
func (r *nilReader) copiedFrom(s *step, c cell) cell {
	for _, w := range s.writes {
		if w.to == c && r.holder.hasLocal(r.cellOf(w.value)) {
			return r.cellOf(w.value)
		}
	}
	if s.overwrites(c) {
		return noCell
	}
	return c
}

func tellsOfFailure(t types.Type) bool { return isBool(t) || types.AssignableTo(t, errorType) }
