package survey

import (
	"cmp"
	"go/ast"
	"go/token"
	"go/types"
	"slices"
)

// A holding is the set of things that a variable may hold at some point. It's empty in dead code.
type holding uint8

const (
	aValue holding = 1 << iota
	aNil
	// This is what it was declared with. It's a value, unless the function tests it for nil somewhere.
	itsFirst
	// This is a nil that a caller writes out. Unlike aNil, any default for nil rules it out.
	aCallersNil
)

// A nilReader follows one context variable through a function, to see where the function's own code,
// or a call to it, shows that it may be nil. Any other context is taken to have a value.
type nilReader struct {
	*fileSurveyor
	function ast.Node
	variable *types.Var

	atCall     map[*ast.CallExpr]holding
	anywhere   holding               // all that it may hold at some point
	isDoubted  bool                  // whether its first value is tested
	atBreak    holding               // at the breaks in the switch that's being read
	copies     map[types.Object]bool // variables that were declared as copies of it, and still are
	outcome    types.Object          // the error or the ok that came along with its value
	receivers  map[types.Object]bool // variables that are given something made from it
	assignedTo map[ast.Expr]types.Object
	overwrites []*ast.CallExpr // the placeholders that are assigned to it
}

// nilsOf returns what holder's code shows about one of its variables.
func (s *fileSurveyor) nilsOf(holder *function, variable *types.Var) *nilReader {
	if s.nils[variable] == nil {
		s.nils[variable] = &nilReader{
			fileSurveyor: s, function: holder.node, variable: variable,
			atCall: map[*ast.CallExpr]holding{}, copies: map[types.Object]bool{},
			receivers: map[types.Object]bool{variable: true}, assignedTo: map[ast.Expr]types.Object{},
		}
		held := itsFirst
		if holder.NilCall != nil && variable == holder.carrier.variable {
			held |= aCallersNil
		}
		s.nils[variable].readParts(holder.node, held)
	}
	return s.nils[variable]
}

// at returns what the variable may hold at a call, in terms of aValue and aNil.
func (r *nilReader) at(call *ast.CallExpr) holding {
	switch held := r.atCall[call]; {
	case held&itsFirst == 0:
		return held
	case r.isDoubted || held&aCallersNil != 0:
		return aValue | aNil
	default:
		return held&aNil | aValue
	}
}

// mayBeNil goes by the whole function if a call seems dead, since a goto may still lead there.
func (r *nilReader) mayBeNil(call *ast.CallExpr) bool {
	return cmp.Or(r.at(call), r.anywhere)&aNil != 0
}

// isDefault reports whether a placeholder only stands in for the variable when that's nil. Either it
// runs just then, or it's assigned to something that may get the variable in its place.
func (r *nilReader) isDefault(placeholder *ast.CallExpr) bool {
	held, to := r.at(placeholder), r.assignedTo[placeholder]
	return held == aNil || held&aNil != 0 && r.receivers[to] || to == r.variable && r.isAskedAbout(placeholder)
}

// isAskedAbout reports whether an if or a switch around a call looks at the variable in any way, since
// a helper may be testing it for nil.
func (r *nilReader) isAskedAbout(call *ast.CallExpr) (isAsked bool) {
	ast.Inspect(r.function, func(node ast.Node) bool {
		if node == nil || !spans(node, call.Pos()) {
			return false
		}
		isAsked = isAsked || r.asks(node, call)
		return true
	})
	return isAsked
}

// asks reports whether node is an if or a switch that looks at the variable on its way to a call in it.
func (r *nilReader) asks(node ast.Node, call *ast.CallExpr) bool {
	var head []ast.Node
	switch node := node.(type) {
	case *ast.IfStmt:
		head = []ast.Node{node.Init, node.Cond}
	case *ast.SwitchStmt:
		head = []ast.Node{node.Init, node.Tag}
		for _, clause := range node.Body.List {
			if spans(clause, call.Pos()) {
				for _, value := range clause.(*ast.CaseClause).List {
					head = append(head, value)
				}
			}
		}
	case *ast.TypeSwitchStmt:
		head = []ast.Node{node.Init, node.Assign}
	}
	return slices.ContainsFunc(head, func(part ast.Node) bool {
		return part != nil && !spans(part, call.Pos()) && r.isMentionedIn(part)
	})
}

// afterChoice rules out a caller's nil after an if or a switch that has a default for it.
func (r *nilReader) afterChoice(choice ast.Stmt, held holding) holding {
	for _, placeholder := range r.overwrites {
		if spans(choice, placeholder.Pos()) && r.asks(choice, placeholder) {
			return held &^ aCallersNil
		}
	}
	return held
}

// read returns what the variable may hold after node, given what it may hold before.
func (r *nilReader) read(node ast.Node, held holding) holding {
	if scope := r.variable.Parent(); node == nil || scope != nil && (node.End() < scope.Pos() || scope.End() < node.Pos()) {
		return held
	}
	r.anywhere |= held
	switch node := node.(type) {
	case *ast.CallExpr:
		if held = r.readCall(node, held); r.fateOf(r.info, node) != returns {
			return 0
		}
		return held
	case *ast.DeferStmt:
		return r.readCall(node.Call, held)
	case *ast.GoStmt:
		return r.readCall(node.Call, held)
	case *ast.BinaryExpr:
		yes, no := r.split(node, held)
		return yes | no
	case *ast.AssignStmt:
		return r.assign(node.Lhs, node.Rhs, r.readParts(node, held))
	case *ast.ValueSpec:
		return r.assign(namesOf(node), node.Values, r.readParts(node, held))
	case *ast.FuncType:
		if node.Results != nil && spans(node.Results, r.variable.Pos()) {
			return r.setToNil(held)
		}
		return held
	case *ast.IfStmt:
		yes, no := r.split(node.Cond, r.read(node.Init, held))
		return r.afterChoice(node, r.read(node.Body, yes)|r.read(node.Else, no))
	case *ast.SwitchStmt:
		return r.afterChoice(node, r.readSwitch(node, r.read(node.Tag, r.read(node.Init, held))))
	case *ast.TypeSwitchStmt:
		return r.afterChoice(node, r.readParts(node, held))
	case *ast.ForStmt, *ast.RangeStmt, *ast.CommClause, *ast.CaseClause:
		return held | r.readParts(node, held) // Its body may not run.
	case *ast.FuncLit:
		r.readParts(node, held)
		return held
	case *ast.BranchStmt:
		if node.Tok == token.BREAK {
			r.atBreak |= held
		}
		return 0
	case *ast.ReturnStmt:
		r.readParts(node, held)
		return 0
	}
	return r.readParts(node, held)
}

func (r *nilReader) readCall(call *ast.CallExpr, held holding) holding {
	r.atCall[call] = held
	return r.readParts(call, held)
}

func (r *nilReader) readParts(whole ast.Node, held holding) holding {
	ast.Inspect(whole, func(node ast.Node) bool {
		if node != whole {
			held = r.read(node, held)
		}
		return node == whole
	})
	return held
}

func (r *nilReader) readSwitch(node *ast.SwitchStmt, rest holding) (after holding) {
	outer := r.atBreak
	r.atBreak = 0
	readBody := func(body []ast.Stmt, held holding) {
		after |= r.read(&ast.BlockStmt{List: body}, held)
	}
	var fallback []ast.Stmt
	for _, clause := range node.Body.List {
		clause := clause.(*ast.CaseClause)
		if clause.List == nil {
			fallback = clause.Body
			continue
		}
		var chosen, yes holding
		for _, value := range clause.List {
			if node.Tag == nil {
				yes, rest = r.split(value, rest)
			} else {
				yes, rest = r.compare(node.Tag, value, r.read(value, rest))
			}
			chosen |= yes
		}
		readBody(clause.Body, chosen)
	}
	readBody(fallback, rest)
	after, r.atBreak = after|r.atBreak, outer
	return after
}

// split returns what the variable may hold if a condition is true, and if it's false.
func (r *nilReader) split(condition ast.Expr, held holding) (yes, no holding) {
	switch condition := ast.Unparen(condition).(type) {
	case *ast.Ident:
		if r.isOutcome(condition) {
			return unlessDead(held, aValue), unlessDead(held, aValue|aNil)
		}
	case *ast.UnaryExpr:
		if condition.Op == token.NOT {
			no, yes = r.split(condition.X, held)
			return yes, no
		}
	case *ast.BinaryExpr:
		switch condition.Op {
		case token.LAND:
			first, early := r.split(condition.X, held)
			yes, no = r.split(condition.Y, first)
			return yes, early | no
		case token.LOR:
			early, first := r.split(condition.X, held)
			yes, no = r.split(condition.Y, first)
			return early | yes, no
		case token.EQL:
			return r.compare(condition.X, condition.Y, r.readParts(condition, held))
		case token.NEQ:
			no, yes = r.compare(condition.X, condition.Y, r.readParts(condition, held))
			return yes, no
		}
		held = r.readParts(condition, held)
		return held, held
	}
	held = r.read(condition, held)
	return held, held
}

func (r *nilReader) compare(a, b ast.Expr, held holding) (equal, unequal holding) {
	if r.isNil(a) {
		a, b = b, a
	}
	switch tested := r.named(a); {
	case held == 0 || !r.isNil(b):
	case tested == r.variable || r.copies[tested]:
		r.isDoubted = r.isDoubted || held&itsFirst != 0
		return aNil, aValue
	case r.isOutcome(a):
		return aValue, aValue | aNil
	}
	return held, held
}

// assign takes no values for a declaration that has none.
func (r *nilReader) assign(targets, values []ast.Expr, held holding) holding {
	for i, target := range targets {
		to := r.named(target)
		if to == nil {
			continue
		}
		delete(r.copies, to)
		if to == r.outcome {
			r.outcome = nil
		}
		isDeclared := to.Pos() == target.Pos()
		if values != nil {
			value := ast.Unparen(nth(values, i))
			r.assignedTo[value] = to
			r.receivers[to] = r.receivers[to] || r.isMentionedIn(value)
			r.copies[to] = isDeclared && r.named(value) == r.variable
			if call, ok := value.(*ast.CallExpr); ok && to == r.variable && r.isPlaceholder(call) {
				r.overwrites = append(r.overwrites, call)
			}
		}
		if to != r.variable {
			continue
		}
		clear(r.copies)
		r.outcome = nil
		switch {
		case values == nil || r.isNil(nth(values, i)):
			held = r.setToNil(held)
		case isDeclared:
			held = unlessDead(held, itsFirst)
		default:
			held = unlessDead(held, aValue)
		}
	}

	isSet := slices.ContainsFunc(targets, func(target ast.Expr) bool { return r.named(target) == r.variable })
	if last := r.named(targets[len(targets)-1]); isSet && len(values) == 1 && tellsOfFailure(last) {
		r.outcome = last
	}
	return held
}

func (r *nilReader) named(value ast.Expr) types.Object {
	name, _ := ast.Unparen(value).(*ast.Ident)
	return r.info.ObjectOf(name)
}

func (r *nilReader) isNil(value ast.Expr) bool { return r.info.Types[value].IsNil() }

func (r *nilReader) isOutcome(value ast.Expr) bool {
	return r.outcome != nil && r.named(value) == r.outcome
}

func (r *nilReader) isMentionedIn(code ast.Node) bool {
	for node := range ast.Preorder(code) {
		if name, ok := node.(*ast.Ident); ok && r.info.Uses[name] == r.variable {
			return true
		}
	}
	return false
}

// setToNil notes the nil even in code that seems dead.
func (r *nilReader) setToNil(held holding) holding {
	r.anywhere |= aNil
	return unlessDead(held, aNil)
}

func unlessDead(before, after holding) holding {
	if before == 0 {
		return 0
	}
	return after
}

func tellsOfFailure(result types.Object) bool {
	return result != nil && (result.Name() == "ok" || isError(result.Type()))
}

func isError(t types.Type) bool { return types.Identical(t, types.Universe.Lookup("error").Type()) }

func spans(node ast.Node, at token.Pos) bool { return node.Pos() <= at && at < node.End() }
