package survey

import (
	"go/ast"
	"go/token"
	"go/types"
	"slices"
)

// A step is one thing that a function does: a call, a receive or an assignment. An empty one is where
// paths meet.
type step struct {
	call            *ast.CallExpr
	isDeferred      bool
	fate            fate
	channel         ast.Expr
	targets, values []ast.Expr // A declaration or a range may have no values.

	next, previous []*step // in the same function or literal
	literals       []*step // the first steps of those that are written or called here
	exit           *step   // the last step of the function or literal that it's in

	// Only an exit has these.
	deferred []*step // the first steps of the literals that may run then
	around   *step   // where its literal is written
}

// reach returns some steps and all that they lead to, where onward says what may follow each.
func reach[T comparable](from []T, onward func(T) []T) []T {
	var found []T
	isFound := map[T]bool{}
	add := func(steps []T) {
		for _, s := range steps {
			if !isFound[s] {
				isFound[s], found = true, append(found, s)
			}
		}
	}
	add(from)
	for i := 0; i < len(found); i++ {
		add(onward(found[i]))
	}
	return found
}

// A jump is a break, a continue, a goto or a fallthrough, with its label if it has one.
type jump struct {
	keyword token.Token
	label   types.Object
}

// A tracer links a function's steps in the order that they may happen. Any condition may go either way.
type tracer struct {
	*surveyor
	info      *types.Info
	at, exit  *step
	landings  map[jump]*step
	labels    map[ast.Node]types.Object
	firstOf   map[*ast.FuncLit]*step
	literalIn map[types.Object][]*ast.FuncLit // what's assigned to each variable, anywhere
}

func (s *surveyor) newTracer(info *types.Info) *tracer {
	return &tracer{
		surveyor: s, info: info, landings: map[jump]*step{}, labels: map[ast.Node]types.Object{},
		firstOf: map[*ast.FuncLit]*step{}, literalIn: map[types.Object][]*ast.FuncLit{},
	}
}

// stepsOf returns the steps that can happen in a function and its literals.
func (t *tracer) stepsOf(function ast.Node) []*step {
	steps := reach([]*step{t.traceBody(function)}, func(s *step) []*step { return slices.Concat(s.next, s.literals) })
	for _, s := range steps {
		for _, next := range s.next {
			next.previous = append(next.previous, s)
		}
		if s.call != nil {
			s.literals = t.literalsCalledBy(s.call)
		}
		if s.isDeferred {
			s.exit.deferred = append(s.exit.deferred, s.literals...)
		}
	}
	return steps
}

func (t *tracer) literalsCalledBy(call *ast.CallExpr) (firsts []*step) {
	switch called := ast.Unparen(call.Fun).(type) {
	case *ast.FuncLit:
		firsts = append(firsts, t.firstOf[called])
	case *ast.Ident:
		for _, literal := range t.literalIn[t.info.Uses[called]] {
			firsts = append(firsts, t.firstOf[literal])
		}
	}
	return firsts
}

// traceBody returns the first step of a function or a literal.
func (t *tracer) traceBody(function ast.Node) *step {
	at, exit := t.at, t.exit
	first := &step{exit: &step{}}
	t.at, t.exit = first, first.exit
	t.traceParts(function)
	t.add(t.exit)
	t.at, t.exit = at, exit
	return first
}

// add makes s the next step, and returns it.
func (t *tracer) add(s *step) *step {
	t.at.next = append(t.at.next, s)
	t.at, s.exit = s, t.exit
	return s
}

// leave goes to s, so that nothing leads to the code that's written next.
func (t *tracer) leave(s *step) {
	t.add(s)
	t.at = &step{}
}

// finish ends the path at a call that doesn't return.
func (t *tracer) finish(call *step) {
	switch call.fate {
	case unwinds:
		t.leave(t.exit)
	case halts:
		t.at = &step{}
	}
}

func (t *tracer) landing(j jump) *step {
	if t.landings[j] == nil {
		t.landings[j] = &step{}
	}
	return t.landings[j]
}

// land sends the jumps in a statement to a step, until the result is called.
func (t *tracer) land(keyword token.Token, statement ast.Node, to *step) (restore func()) {
	bare := jump{keyword, nil}
	outer := t.landings[bare]
	t.landings[bare], t.landings[jump{keyword, t.labels[statement]}] = to, to
	return func() { t.landings[bare] = outer }
}

func (t *tracer) traceParts(whole ast.Node) {
	ast.Inspect(whole, func(node ast.Node) bool {
		if node != whole {
			t.trace(node)
		}
		return node == whole
	})
}

func (t *tracer) trace(node ast.Node) {
	switch node := node.(type) {
	case nil:
	case *ast.CallExpr:
		t.traceParts(node)
		t.finish(t.add(&step{call: node, fate: t.fateOf(t.info, node)}))
	case *ast.GoStmt:
		t.traceParts(node.Call)
		t.add(&step{call: node.Call})
	case *ast.DeferStmt:
		t.traceParts(node.Call)
		t.add(&step{call: node.Call, isDeferred: true})
	case *ast.UnaryExpr:
		if t.trace(node.X); node.Op == token.ARROW {
			t.add(&step{channel: node.X})
		}
	case *ast.BinaryExpr:
		t.trace(node.X)
		early := t.at
		if t.trace(node.Y); node.Op == token.LAND || node.Op == token.LOR {
			after := t.add(&step{})
			early.next = append(early.next, after)
		}
	case *ast.AssignStmt:
		t.traceParts(node)
		t.assign(node.Lhs, node.Rhs)
	case *ast.ValueSpec:
		t.traceParts(node)
		t.assign(namesOf(node), node.Values)
	case *ast.FuncLit:
		first := t.traceBody(node)
		t.firstOf[node] = first
		first.exit.around = t.add(&step{literals: []*step{first}})
	case *ast.ReturnStmt:
		t.traceParts(node)
		t.leave(t.exit)
	case *ast.BranchStmt:
		t.leave(t.landing(jump{node.Tok, t.info.Uses[node.Label]}))
	case *ast.LabeledStmt:
		t.labels[node.Stmt] = t.info.Defs[node.Label]
		t.add(t.landing(jump{token.GOTO, t.labels[node.Stmt]}))
		t.trace(node.Stmt)
	case *ast.IfStmt:
		t.trace(node.Init)
		t.trace(node.Cond)
		fork := t.at
		t.trace(node.Body)
		after := t.add(&step{})
		t.at = fork
		t.trace(node.Else)
		t.add(after)
	case *ast.ForStmt:
		t.trace(node.Init)
		head, after := t.add(&step{}), &step{}
		if t.trace(node.Cond); node.Cond != nil {
			t.at.next = append(t.at.next, after)
		}
		t.traceLoop(node, node.Body, node.Post, head, after)
	case *ast.RangeStmt:
		t.trace(node.X)
		after := &step{}
		head := t.add(&step{channel: node.X, next: []*step{after}})
		t.assign([]ast.Expr{node.Key, node.Value}, nil)
		t.traceLoop(node, node.Body, nil, head, after)
	case *ast.SwitchStmt:
		t.trace(node.Init)
		t.trace(node.Tag)
		t.traceSwitch(node, node.Body.List)
	case *ast.TypeSwitchStmt:
		t.trace(node.Init)
		t.trace(node.Assign)
		t.traceSwitch(node, node.Body.List)
	case *ast.SelectStmt:
		t.traceSelect(node)
	default:
		t.traceParts(node)
	}
}

func (t *tracer) assign(targets, values []ast.Expr) {
	t.add(&step{targets: targets, values: values})
	for i, value := range values {
		name, _ := targets[i].(*ast.Ident)
		if literal, ok := ast.Unparen(value).(*ast.FuncLit); ok && name != nil {
			variable := t.info.ObjectOf(name)
			t.literalIn[variable] = append(t.literalIn[variable], literal)
		}
	}
}

func (t *tracer) traceLoop(loop, body, post ast.Stmt, head, after *step) {
	again := &step{}
	defer t.land(token.BREAK, loop, after)()
	defer t.land(token.CONTINUE, loop, again)()
	t.trace(body)
	t.add(again)
	t.trace(post)
	t.leave(head)
	t.add(after)
}

func (t *tracer) traceSwitch(node ast.Stmt, clauses []ast.Stmt) {
	after := &step{}
	defer t.land(token.BREAK, node, after)()
	var bodies []*step
	fallback := after
	for i, clause := range clauses {
		bodies = append(bodies, &step{})
		values := clause.(*ast.CaseClause).List
		if values == nil {
			fallback = bodies[i]
		}
		for _, value := range values {
			t.trace(value)
			t.at.next = append(t.at.next, bodies[i])
		}
	}
	t.leave(fallback)
	bodies = append(bodies, after)
	for i, clause := range clauses {
		restore := t.land(token.FALLTHROUGH, node, bodies[i+1])
		t.add(bodies[i])
		t.trace(&ast.BlockStmt{List: clause.(*ast.CaseClause).Body})
		t.leave(after)
		restore()
	}
	t.add(after)
}

// traceSelect works out every clause's channel and value first, but only receives in the chosen one.
func (t *tracer) traceSelect(node *ast.SelectStmt) {
	fork, after := &step{}, &step{}
	defer t.land(token.BREAK, node, after)()
	for _, clause := range node.Body.List {
		clause := clause.(*ast.CommClause)
		var channel ast.Expr
		var targets []ast.Expr
		switch comm := clause.Comm.(type) {
		case *ast.SendStmt:
			t.trace(comm)
		case *ast.ExprStmt:
			channel = ast.Unparen(comm.X).(*ast.UnaryExpr).X
		case *ast.AssignStmt:
			channel, targets = ast.Unparen(comm.Rhs[0]).(*ast.UnaryExpr).X, comm.Lhs
		}
		t.trace(channel)
		waiting := t.at
		t.at = fork
		t.add(&step{channel: channel})
		t.trace(&ast.AssignStmt{Lhs: targets})
		t.trace(&ast.BlockStmt{List: clause.Body})
		t.add(after)
		t.at = waiting
	}
	t.leave(fork)
	t.add(after)
}

func namesOf(spec *ast.ValueSpec) (names []ast.Expr) {
	for _, name := range spec.Names {
		names = append(names, name)
	}
	return names
}
