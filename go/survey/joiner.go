package survey

import (
	"go/ast"
	"go/token"
	"go/types"
	"slices"

	"ctxplan/go/load"
)

// A slot is a value, or a place for one. If it holds functions, holder is its hook, or the function or
// literal that it is. It has none if that isn't the module's, or is reached some way that isn't followed.
// The zero slot stands for _, and for a value with nothing in it to follow.
type slot struct {
	holder *function
	typ    types.Type
	name   *ast.Ident // if it names a function
	way    way        // how a value gets here
}

// A joiner finds where functions go in a file. It knows the ways that join hooks, and any other use of a
// hook pins it.
type joiner struct{ *fileSurveyor }

func (s *fileSurveyor) findJoins() {
	for _, h := range s.ownHooks {
		s.linkToType(h)
	}
	followMoves(s, joiner{s})
	load.EachAssertion(s.file.Syntax, func(_, asked ast.Expr) { s.openAll(s.info.TypeOf(asked), asked.Pos()) })
}

func (j joiner) source(value ast.Expr) slot { return j.use(value) }

func (j joiner) sourceAmong(call ast.Expr, i int) slot {
	return j.variable(j.severalResults(call).At(i), call.Pos())
}

func (j joiner) target(assigned ast.Expr) slot { return j.use(assigned) }

func (j joiner) field(field *types.Var, at token.Pos) slot { return j.variable(field, at) }

func (j joiner) result(of *function, i int, at token.Pos) slot {
	return j.variable(of.signature.Results().At(i), at)
}

// A target that was never looked up would be taken to leave its hook.
func (j joiner) canSkip(slot) bool { return false }

func (j joiner) visit(node ast.Node, around []*function) {
	if value, ok := node.(ast.Expr); ok && mayHoldFunctions(value) {
		if found := j.info.Types[value]; found.IsValue() && holdsFunctions(found.Type) && j.slotOf[value].typ == nil {
			j.leave(j.use(value), value.Pos())
		}
	}
	switch node := node.(type) {
	case *ast.SendStmt:
		if element := elementOf(j.info.TypeOf(node.Chan)); element != nil {
			j.give(j.unfollowed(element, node.Pos()), j.use(node.Value), node.Pos())
		}
	case *ast.RangeStmt:
		j.visitRange(node)
	case *ast.CallExpr:
		j.visitCall(node, around)
	case *ast.CompositeLit:
		j.visitElements(node)
	case *ast.ExprStmt:
		j.use(node.X)
	case *ast.GoStmt:
		j.use(node.Call)
	case *ast.DeferStmt:
		j.use(node.Call)
	case *ast.SwitchStmt:
		j.use(node.Tag)
	case *ast.BinaryExpr:
		if node.Op == token.EQL || node.Op == token.NEQ { // A function can only be compared with nil.
			j.use(node.X)
			j.use(node.Y)
		}
	}
}

// mayHoldFunctions saves looking up the types of most of a module's tables and arithmetic.
func mayHoldFunctions(value ast.Expr) bool {
	switch value.(type) {
	case nil, *ast.BasicLit, *ast.BinaryExpr, *ast.KeyValueExpr, *ast.ParenExpr:
		return false
	}
	return true
}

func (j joiner) visitRange(loop *ast.RangeStmt) {
	key, value := j.use(loop.Key), j.use(loop.Value)
	j.give(key, slot{typ: key.typ}, loop.Pos())
	if element := elementOf(j.info.TypeOf(loop.X)); element != nil {
		j.give(value, slot{holder: j.use(loop.X).holder, typ: element}, loop.Pos())
	} else {
		j.give(value, slot{typ: value.typ}, loop.Pos())
	}
}

func (j joiner) visitElements(literal *ast.CompositeLit) {
	element := elementOf(j.info.TypeOf(literal))
	if element == nil {
		return
	}
	for _, value := range literal.Elts {
		if pair, ok := value.(*ast.KeyValueExpr); ok {
			value = pair.Value
		}
		j.give(slot{holder: j.use(literal).holder, typ: element}, j.use(value), value.Pos())
	}
}

func (j joiner) visitCall(call *ast.CallExpr, around []*function) {
	signature, hasSignature := j.info.TypeOf(call.Fun).Underlying().(*types.Signature)
	switch builtin := j.builtinName(call); {
	case j.isConversion(call):
		j.give(j.use(call), j.use(call.Args[0]), call.Args[0].Pos())
	case builtin == "len" || builtin == "cap" || builtin == "delete" || builtin == "clear":
		j.use(call.Args[0])
	case !hasSignature: // Its type is a type parameter.
		giveAll(j.fileSurveyor, j, call.Args, func(int) slot { return slot{typ: types.Universe.Lookup("any").Type()} })
	case builtin == "append":
		giveAll(j.fileSurveyor, j, call.Args, func(i int) slot {
			_, typ := parameterFor(call, signature, i)
			return slot{holder: j.use(call).holder, typ: typ}
		})
	case builtin == "":
		called := j.use(call.Fun).holder
		if called.isHook() && j.isSpread(call) {
			called.pin("spread_call", j.place(call))
		}
		if literal := literalWithContext(around); called.isHook() && literal != nil && !spans(literal.node, called.node.Pos()) {
			called.hook.calledIn = append(called.hook.calledIn, literal)
		}
		giveAll(j.fileSurveyor, j, call.Args, func(i int) slot {
			parameter, typ := parameterFor(call, signature, i)
			_, selector := calledName(call)
			if method := j.info.Selections[selector]; i == 0 && method != nil && method.Kind() == types.MethodExpr {
				parameter = receiverOfMethod(method)
			}
			argument := nth(call.Args, i)
			to := j.variable(parameter, argument.Pos()).holder
			if to != nil {
				j.parameterOf[argument] = to
			}
			return slot{holder: to, typ: typ, way: byArgument}
		})
	}
}

// literalWithContext returns the innermost literal that has a context of its own, if any does.
func literalWithContext(around []*function) *function {
	for _, f := range slices.Backward(around) {
		if _, isLiteral := f.node.(*ast.FuncLit); isLiteral && f.HasContext {
			return f
		}
	}
	return nil
}

func receiverOfMethod(method *types.Selection) *types.Var {
	return method.Obj().(*types.Func).Origin().Signature().Recv()
}

func (j joiner) builtinName(call *ast.CallExpr) string {
	if name, _ := calledName(call); j.info.Types[call.Fun].IsBuiltin() {
		return name.Name
	}
	return ""
}

// parameterFor returns the parameter that takes a call's ith value, and the type that it takes it as.
func parameterFor(call *ast.CallExpr, signature *types.Signature, i int) (*types.Var, types.Type) {
	last := signature.Params().Len() - 1
	parameter := signature.Params().At(min(i, last))
	if signature.Variadic() && i >= last && !call.Ellipsis.IsValid() {
		return parameter, elementOf(parameter.Type())
	}
	return parameter, parameter.Type()
}

// use returns an expression's slot, and notes that the code around it has dealt with it.
func (j joiner) use(value ast.Expr) slot {
	if value = ast.Unparen(value); !mayHoldFunctions(value) {
		return slot{}
	}
	t := j.info.TypeOf(value)
	if pair, ok := t.(*types.Tuple); ok {
		if _, isCall := value.(*ast.CallExpr); isCall {
			return slot{}
		}
		t = pair.At(0).Type() // It comes with an ok.
	}
	if !holdsFunctions(t) {
		return slot{typ: t}
	}
	found, isKnown := j.slotOf[value]
	if !isKnown {
		found = j.findSlot(value, t)
		found.typ = t
		j.slotOf[value] = found
	}
	return found
}

func (j joiner) findSlot(value ast.Expr, t types.Type) slot {
	var found slot
	switch value := value.(type) {
	case *ast.FuncLit:
		found.holder = j.written[value]
	case *ast.Ident:
		found = j.slotNamed(value)
	case *ast.SelectorExpr:
		found = j.slotNamed(value.Sel)
		switch selection := j.info.Selections[value]; {
		case selection == nil || selection.Kind() == types.FieldVal:
		case selection.Kind() == types.MethodExpr:
			found.name = nil // Its context wouldn't come first, so it's still used as a value.
		case holdsFunctions(selection.Recv()):
			receiver := j.variable(receiverOfMethod(selection), value.Pos())
			receiver.way = byArgument
			j.give(receiver, j.use(value.X), value.Pos())
		}
	case *ast.IndexExpr:
		found = j.use(value.X)
	case *ast.IndexListExpr:
		found = j.use(value.X)
	case *ast.SliceExpr:
		found = j.use(value.X)
	case *ast.CompositeLit:
		found.holder = j.addUnnamedHook(value, value.Type)
	case *ast.CallExpr:
		signature, hasSignature := j.info.TypeOf(value.Fun).Underlying().(*types.Signature)
		switch builtin := j.builtinName(value); {
		case j.isConversion(value):
			found.holder = j.addUnnamedHook(value, value.Fun)
		case builtin == "make":
			found.holder = j.addUnnamedHook(value, value.Args[0])
		case builtin == "append":
			found = appendSources(nil, j.fileSurveyor, j, value.Args)[0]
		case hasSignature:
			found = j.variable(signature.Results().At(0), value.Pos())
		}
	}
	if found.holder == nil {
		return j.unfollowed(t, value.Pos())
	}
	return found
}

func (j joiner) slotNamed(name *ast.Ident) slot {
	switch object := j.info.ObjectOf(name).(type) {
	case *types.Var:
		return j.variable(object, name.Pos())
	case *types.Func:
		return slot{holder: j.functionNamed(name), name: name}
	}
	return slot{}
}

// variable has no hook for one that's outside the module, or is declared with a type parameter.
func (s *surveyor) variable(variable *types.Var, at token.Pos) slot {
	if h := s.hooks[variable.Origin()]; h != nil {
		return slot{holder: h, typ: variable.Type()}
	}
	return s.unfollowed(variable.Type(), at)
}

// unfollowed returns the slot of something that isn't a hook. Its type may still be one.
func (s *surveyor) unfollowed(t types.Type, at token.Pos) slot {
	_, owner := held(t)
	s.open(s.hooks[owner], at)
	return slot{holder: s.hooks[owner], typ: t}
}

func (j joiner) give(to, from slot, at token.Pos) {
	if to.typ == nil || from.typ == nil || from.typ == types.Typ[types.UntypedNil] {
		return
	}
	// From there it can only be called by its type's methods, whose receivers are that hook too.
	if named := j.hookNaming(from.typ); named != nil && from.holder != nil && j.isOwnInterface(to.typ) {
		from.holder.link(named, byValue)
		return
	}
	j.match(to.typ, from.typ, at)
	switch {
	case from.holder == nil:
		j.open(to.holder, at)
	case to.holder == nil:
		j.leave(from, at)
	default:
		from.holder.link(to.holder, to.way)
		j.isStored[from.name] = true
		// An outside method's signature can't change, so neither can that of a hook that holds it.
		if from.holder.isStandIn() {
			j.storedStandIns = append(j.storedStandIns, from.holder)
			j.open(to.holder, at)
		}
	}
}

// hookNaming returns the hook that t is, if it's one of the module's named function types.
func (s *surveyor) hookNaming(t types.Type) *function {
	if named, ok := types.Unalias(t).(*types.Named); ok {
		return s.hooks[named.Obj()]
	}
	return nil
}

// isOwnInterface reports whether t is one of the module's interfaces, and has methods. One with no name
// goes by its methods.
func (s *surveyor) isOwnInterface(t types.Type) bool {
	t = types.Unalias(t)
	methods, isInterface := t.Underlying().(*types.Interface)
	if !isInterface || isTypeParam(t) {
		return false
	}
	if named, ok := t.(*types.Named); ok {
		return s.isOwn[named.Obj().Pkg()] && methods.NumMethods() > 0
	}
	return slices.ContainsFunc(slices.Collect(methods.Methods()), func(method *types.Func) bool { return s.isOwn[method.Pkg()] })
}

// leave notes that a value goes somewhere that isn't followed.
func (j joiner) leave(value slot, at token.Pos) {
	if value.holder.isHook() {
		value.holder.hook.isLeft = true
	}
	j.open(value.holder, at)
	j.openAll(value.typ, at)
}
