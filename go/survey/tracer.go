package survey

import (
	"go/ast"
	"go/token"
	"go/types"
	"slices"
)

// A jump is a break, a continue, a goto or a fallthrough, with its label if it has one.
type jump struct {
	keyword token.Token
	label   types.Object
}

// A tracer links a function's steps in the order that they may happen. Any condition may go either way.
type tracer struct {
	*fileSurveyor
	at        *step
	body      *body
	landings  map[jump]*step
	labels    map[ast.Node]types.Object
	firstOf   map[*ast.FuncLit]*step
	literalIn map[cell][]*step // the first steps of those that are assigned to it, anywhere
	calls     []*step
	results   []ast.Expr      // those that have names
	deadAfter map[*step]*step // what would follow a call if it returned
}

func (s *fileSurveyor) newTracer() *tracer {
	return &tracer{
		fileSurveyor: s, landings: map[jump]*step{}, labels: map[ast.Node]types.Object{},
		firstOf: map[*ast.FuncLit]*step{}, literalIn: map[cell][]*step{}, deadAfter: map[*step]*step{},
	}
}

// traceBody returns the first step of a function or a literal.
func (t *tracer) traceBody(function ast.Node) *step {
	inner := &body{function: function, exit: &step{}, outerWrites: map[cell]bool{}}
	inner.first = &step{body: inner}
	if t.body != nil {
		inner.around = t.add(&step{literals: []*step{inner.first}})
	}
	outer, results := t.body, t.results
	t.at, t.body, t.results = inner.first, inner, nil
	switch function := function.(type) {
	case *ast.FuncDecl:
		t.begin(t.info.Defs[function.Name].(*types.Func).Signature(), function.Type)
	case *ast.FuncLit:
		t.begin(t.info.TypeOf(function).(*types.Signature), function.Type)
	}
	t.traceParts(function)
	t.add(inner.exit)
	t.at, t.body, t.results = inner.around, outer, results
	return inner.first
}

// begin declares a function's receiver, parameters and named results.
func (t *tracer) begin(signature *types.Signature, syntax *ast.FuncType) {
	given := t.add(&step{})
	for _, v := range append(slices.Collect(signature.Params().Variables()), signature.Recv()) {
		if v != nil {
			given.writes = append(given.writes, write{to: cell{at: v.Pos()}, typ: v.Type(), isDeclaration: true})
		}
	}
	if syntax.Results != nil {
		for _, field := range syntax.Results.List {
			for _, name := range field.Names {
				t.results = append(t.results, name)
			}
		}
		t.declare(t.results, nil)
	}
}

// add makes s the next step, and returns it.
func (t *tracer) add(s *step) *step {
	t.at.next = append(t.at.next, s)
	t.at, s.body = s, t.body
	return s
}

// leave goes to s, so that nothing leads to the code that's written next.
func (t *tracer) leave(s *step) {
	t.add(s)
	t.at = &step{}
}

func (t *tracer) traceCall(call *ast.CallExpr) *step {
	t.traceParts(call)
	t.calls = append(t.calls, t.add(&step{call: call}))
	return t.at
}

func (t *tracer) landing(j jump) *step {
	if t.landings[j] == nil {
		t.landings[j] = &step{}
	}
	return t.landings[j]
}

// land sends the jumps in a statement to a step, until the result is called.
func (t *tracer) land(keyword token.Token, statement ast.Node, to *step) (restore func()) {
	bare := jump{keyword, nil}
	outer := t.landings[bare]
	t.landings[bare], t.landings[jump{keyword, t.labels[statement]}] = to, to
	return func() { t.landings[bare] = outer }
}

func (t *tracer) traceParts(whole ast.Node) {
	ast.Inspect(whole, func(node ast.Node) bool {
		if node != whole {
			t.trace(node)
		}
		return node == whole
	})
}

func (t *tracer) trace(node ast.Node) {
	literals := len(t.firstOf)
	t.traceSteps(node)
	// Dropping what's known of a block's variables keeps a long function quick.
	if t.info.Scopes[node] != nil && len(t.firstOf) == literals {
		if _, isStatement := node.(ast.Stmt); isStatement {
			t.add(&step{closes: node})
		}
	}
}

func (t *tracer) traceSteps(node ast.Node) {
	switch node := node.(type) {
	case nil:
	case *ast.CallExpr:
		t.finish(t.traceCall(node))
	case *ast.GoStmt:
		t.traceCall(node.Call)
	case *ast.DeferStmt:
		t.traceCall(node.Call).isDeferred = true
	case *ast.UnaryExpr:
		if node.Op == token.NOT {
			t.meet(t.traceCondition(node))
		} else if t.trace(node.X); node.Op == token.ARROW {
			t.add(&step{channel: node.X})
		}
	case *ast.BinaryExpr:
		switch node.Op {
		case token.LAND, token.LOR, token.EQL, token.NEQ:
			t.meet(t.traceCondition(node))
		default:
			t.traceParts(node)
		}
	case *ast.AssignStmt:
		t.traceParts(node)
		t.assign(node.Lhs, node.Rhs)
	case *ast.ValueSpec:
		t.traceParts(node)
		t.declare(namesOf(node), node.Values)
	case *ast.FuncLit:
		t.firstOf[node] = t.traceBody(node)
	case *ast.ReturnStmt:
		if t.traceParts(node); t.results != nil && node.Results != nil {
			// These names are the results' declarations, but this isn't one.
			for i := range t.assign(t.results, node.Results) {
				t.at.writes[i].isDeclaration = false
			}
		}
		t.leave(t.body.exit)
	case *ast.BranchStmt:
		t.leave(t.landing(jump{node.Tok, t.info.Uses[node.Label]}))
	case *ast.LabeledStmt:
		t.labels[node.Stmt] = t.info.Defs[node.Label]
		t.add(t.landing(jump{token.GOTO, t.labels[node.Stmt]}))
		t.trace(node.Stmt)
	case *ast.IfStmt:
		t.trace(node.Init)
		yes, no := t.traceCondition(node.Cond)
		t.at = yes
		t.trace(node.Body)
		yes, t.at = t.at, no
		t.trace(node.Else)
		t.meet(yes, t.at).choice = node
	case *ast.ForStmt:
		t.trace(node.Init)
		head, after := t.add(&step{}), &step{}
		if node.Cond != nil {
			yes, no := t.traceCondition(node.Cond)
			t.at, no.next = yes, append(no.next, after)
		}
		t.traceLoop(node, node.Body, node.Post, head, after)
	case *ast.RangeStmt:
		t.trace(node.X)
		after := &step{}
		head := t.add(&step{channel: node.X, next: []*step{after}})
		t.assign([]ast.Expr{node.Key, node.Value}, nil)
		t.traceLoop(node, node.Body, nil, head, after)
	case *ast.SwitchStmt:
		t.trace(node.Init)
		t.trace(node.Tag)
		t.traceSwitch(node, node.Tag, node.Body.List)
	case *ast.TypeSwitchStmt:
		t.trace(node.Init)
		t.traceSwitch(node, t.traceAsked(node.Assign), node.Body.List)
	case *ast.SelectStmt:
		t.traceSelect(node)
	default:
		t.traceParts(node)
	}
}

func (t *tracer) declare(names, values []ast.Expr) {
	for i := range t.assign(names, values) {
		t.at.writes[i].isZero = values == nil
	}
}

func (t *tracer) assign(targets, values []ast.Expr) []write {
	s := t.add(&step{})
	for i, target := range targets {
		to := t.cellOf(target)
		if to == noCell {
			continue
		}
		w := write{to: to, typ: t.info.TypeOf(target), isDeclaration: to.at == target.Pos()}
		if values != nil {
			w.value = ast.Unparen(nth(values, i))
		}
		s.writes = append(s.writes, w)
		if literal, ok := w.value.(*ast.FuncLit); ok {
			t.literalIn[to] = append(t.literalIn[to], t.firstOf[literal])
		}
		s.noteWrite(to)
	}
	return s.writes
}

func (t *tracer) traceLoop(loop, body, post ast.Stmt, head, after *step) {
	again := &step{}
	defer t.land(token.BREAK, loop, after)()
	defer t.land(token.CONTINUE, loop, again)()
	t.trace(body)
	t.add(again)
	t.trace(post)
	t.leave(head)
	t.add(after)
}

// traceAsked returns the value whose type a type switch asks for.
func (t *tracer) traceAsked(head ast.Stmt) ast.Expr {
	if named, ok := head.(*ast.AssignStmt); ok {
		t.trace(&ast.AssignStmt{Lhs: named.Lhs, Rhs: []ast.Expr{named.Rhs[0].(*ast.TypeAssertExpr).X}})
		return named.Lhs[0]
	}
	t.trace(head)
	return head.(*ast.ExprStmt).X.(*ast.TypeAssertExpr).X
}

func (t *tracer) traceSwitch(node ast.Stmt, tag ast.Expr, clauses []ast.Stmt) {
	after := &step{choice: node}
	defer t.land(token.BREAK, node, after)()
	var bodies []*step
	fallback := after
	for i, clause := range clauses {
		bodies = append(bodies, &step{})
		values := clause.(*ast.CaseClause).List
		if values == nil {
			fallback = bodies[i]
		}
		for _, value := range values {
			var yes *step
			if tag == nil {
				yes, t.at = t.traceCondition(value)
			} else {
				t.trace(value)
				yes, t.at = t.fork(tag, value)
			}
			yes.next = append(yes.next, bodies[i])
		}
	}
	t.leave(fallback)
	bodies = append(bodies, after)
	for i, clause := range clauses {
		restore := t.land(token.FALLTHROUGH, node, bodies[i+1])
		t.add(bodies[i])
		t.trace(&ast.BlockStmt{List: clause.(*ast.CaseClause).Body})
		t.leave(after)
		restore()
	}
	t.add(after)
}

// traceSelect works out every clause's channel and value first, but only receives in the chosen one.
func (t *tracer) traceSelect(node *ast.SelectStmt) {
	fork, after := &step{}, &step{}
	defer t.land(token.BREAK, node, after)()
	for _, clause := range node.Body.List {
		clause := clause.(*ast.CommClause)
		var channel ast.Expr
		var targets, values []ast.Expr
		switch comm := clause.Comm.(type) {
		case *ast.SendStmt:
			t.trace(comm)
		case *ast.ExprStmt:
			channel = ast.Unparen(comm.X).(*ast.UnaryExpr).X
		case *ast.AssignStmt:
			channel, targets, values = ast.Unparen(comm.Rhs[0]).(*ast.UnaryExpr).X, comm.Lhs, comm.Rhs
		}
		t.trace(channel)
		waiting := t.at
		t.at = fork
		t.add(&step{channel: channel})
		t.traceParts(&ast.AssignStmt{Lhs: targets})
		t.assign(targets, values)
		t.trace(&ast.BlockStmt{List: clause.Body})
		t.add(after)
		t.at = waiting
	}
	t.leave(fork)
	t.add(after)
}
