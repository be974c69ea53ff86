package survey

import (
	"go/ast"
	"go/token"
	"go/types"
	"slices"
	"strconv"

	"ctxplan/go/imports"
)

// firstFree returns the first of base, base2, base3 and so on that isn't taken.
func firstFree(base string, isTaken func(string) bool) string {
	name := base
	for number := 2; isTaken(name); number++ {
		name = base + strconv.Itoa(number)
	}
	return name
}

// chooseSpareName picks a name for f's context that neither hides another name nor is hidden. outer
// is the function around a literal, whose own context may be renamed inside it.
func (s *fileSurveyor) chooseSpareName(f, outer *function) {
	if outer != nil && outer.carrier != nil {
		f.reserved = append(slices.Clone(outer.reserved), outer.spareName)
	}
	isUsed := map[string]bool{}
	for node := range ast.Preorder(f.node) {
		if name, ok := node.(*ast.Ident); ok {
			if variable, ok := s.info.Uses[name].(*types.Var); !ok || !variable.IsField() {
				isUsed[name.Name] = true
			}
		}
	}
	base := "ctx"
	if f.carrier != nil && f.carrier.isRequest {
		base = "req"
	}
	f.spareName = firstFree(base, func(name string) bool { return isUsed[name] || slices.Contains(f.reserved, name) })
}

// meaning returns what a name stands for at a position, if anything.
func (s *fileSurveyor) meaning(name string, at token.Pos) types.Object {
	_, object := s.info.Scopes[s.file.Syntax].Innermost(at).LookupParent(name, at)
	return object
}

// sight says what the name of holder's context stands for at a position.
func (s *fileSurveyor) sight(holder *function, at token.Pos) string {
	if holder.carrier == nil {
		return "parameter" // It will have the spare name.
	}
	object := s.meaning(holder.carrier.variable.Name(), at)
	if object == holder.carrier.variable {
		return "parameter"
	}
	// An inner request may be an outgoing one, so only an inner context stands in for the parameter.
	inner, ok := object.(*types.Var)
	if ok && !holder.carrier.isRequest && s.kind.accepts(inner.Type()) && s.hasValue(holder, inner, at) {
		return "inner_context"
	}
	return "hidden"
}

// hasValue reports whether one of holder's variables has surely been given a value by a position,
// where it's declared or by a statement of a block around that position.
func (s *fileSurveyor) hasValue(holder *function, variable *types.Var, at token.Pos) bool {
	isIt := func(value ast.Expr) bool {
		name, ok := ast.Unparen(value).(*ast.Ident)
		return ok && s.info.ObjectOf(name) == variable
	}
	setsIt := func(statement ast.Stmt) bool {
		assignment, ok := statement.(*ast.AssignStmt)
		return ok && assignment.End() <= at && slices.ContainsFunc(assignment.Lhs, isIt)
	}
	beginsEmpty, isSet := false, false
	ast.Inspect(holder.node, func(node ast.Node) bool {
		var statements []ast.Stmt
		switch node := node.(type) {
		case *ast.ValueSpec:
			if i := slices.IndexFunc(node.Names, func(name *ast.Ident) bool { return isIt(name) }); i >= 0 {
				beginsEmpty = node.Values == nil || s.info.Types[nth(node.Values, i)].IsNil()
			}
		case *ast.FuncType:
			beginsEmpty = beginsEmpty || node.Results != nil && spans(node.Results, variable.Pos())
		case *ast.BlockStmt:
			statements = node.List
		case *ast.CaseClause:
			statements = node.Body
		case *ast.CommClause:
			statements = node.Body
		}
		isSet = isSet || slices.ContainsFunc(statements, setsIt) && spans(node, at)
		return node != nil && (spans(node, at) || spans(node, variable.Pos()))
	})
	return !beginsEmpty || isSet
}

func spans(node ast.Node, at token.Pos) bool { return node.Pos() <= at && at < node.End() }

func (c *carrier) expression(name string) string {
	if c.isRequest {
		return name + ".Context()"
	}
	return name
}

// importsOf returns the names under which the file imports p.
func (s *fileSurveyor) importsOf(p *types.Package) (found []*types.PkgName) {
	scope := s.info.Scopes[s.file.Syntax]
	for _, name := range scope.Names() {
		if imported, ok := scope.Lookup(name).(*types.PkgName); ok && imported.Imported() == p {
			found = append(found, imported)
		}
	}
	return found
}

// qualified returns a way to write object that works at all the positions, and notes its import.
func (s *fileSurveyor) qualified(object types.Object, positions []token.Pos) string {
	p := object.Pkg()
	if p == s.file.Package.Types {
		return object.Name()
	}
	alwaysMeans := func(name string, wanted types.Object) bool {
		return s.meaning(name, s.file.Syntax.Package) == wanted &&
			!slices.ContainsFunc(positions, func(at token.Pos) bool { return s.meaning(name, at) != wanted })
	}
	name := firstFree(p.Name(), func(name string) bool {
		return !alwaysMeans(name, nil) || slices.ContainsFunc(s.layout.Imports, func(other imports.Import) bool {
			return other.Name == name && other.Path != p.Path()
		})
	})
	for _, existing := range s.importsOf(p) {
		if alwaysMeans(existing.Name(), existing) {
			name = existing.Name()
			break
		}
	}
	s.noteImport(name, p)
	return name + "." + object.Name()
}
