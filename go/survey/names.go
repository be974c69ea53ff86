package survey

import (
	"go/ast"
	"go/token"
	"go/types"
	"slices"
	"strconv"

	"ctxplan/go/imports"
)

// firstFree returns the first of base, base2, base3 and so on that isn't taken.
func firstFree(base string, isTaken func(string) bool) string {
	name := base
	for number := 2; isTaken(name); number++ {
		name = base + strconv.Itoa(number)
	}
	return name
}

// chooseSpareName picks a name for f's context that neither hides another name nor is hidden.
func (s *fileSurveyor) chooseSpareName(f *function) {
	isUsed := map[string]bool{}
	for node := range ast.Preorder(f.node) {
		if name, ok := node.(*ast.Ident); ok {
			if variable, ok := s.info.Uses[name].(*types.Var); !ok || !variable.IsField() {
				isUsed[name.Name] = true
			}
		}
	}
	// The context of a function around a literal may be renamed inside it.
	for outer := f.outer; outer != nil; outer = outer.outer {
		if outer.carrier != nil && (f.carrier != nil || isUsed[outer.carrier.variable.Name()]) {
			isUsed[outer.spareName] = true
		}
	}
	base := "ctx"
	if f.carrier != nil && f.carrier.isRequest {
		base = "req"
	}
	f.spareName = firstFree(base, func(name string) bool { return isUsed[name] })
}

// meaning returns what a name stands for at a position, if anything.
func (s *fileSurveyor) meaning(name string, at token.Pos) types.Object {
	_, object := s.info.Scopes[s.file.Syntax].Innermost(at).LookupParent(name, at)
	return object
}

// sight says what the name of holder's context stands for at a call.
func (s *fileSurveyor) sight(holder *function, call *ast.CallExpr) string {
	if holder.carrier == nil {
		return "parameter" // It will have the spare name.
	}
	own := holder.carrier.variable
	named, _ := s.meaning(own.Name(), call.Lparen).(*types.Var)
	// An inner request may be an outgoing one, so only an inner context stands in for the parameter.
	isInner := named != nil && named != own && !holder.carrier.isRequest && s.kind.accepts(named.Type())
	switch {
	case isInner && !s.keepsPlaceholder[named.Pos()] && s.nilsOf(holder).canStandIn(named, call):
		return "inner_context"
	case s.nilsOf(holder).at(own, call)&aNil != 0:
		return "maybe_nil"
	case named == own:
		return "parameter"
	}
	return "hidden"
}

// passedAt returns the variable that the plan would pass at a call, or nil if holder has no context.
func (s *fileSurveyor) passedAt(holder *function, call *ast.CallExpr) types.Object {
	if holder.carrier == nil {
		return nil
	}
	if s.sight(holder, call) == "inner_context" {
		return s.meaning(holder.carrier.variable.Name(), call.Lparen)
	}
	return holder.carrier.variable
}

// canStandIn reports whether an inner context surely has a value at a call, and the call isn't a
// placeholder that overwrites it.
func (r *nilReader) canStandIn(inner *types.Var, call *ast.CallExpr) bool {
	return r.at(inner, call) == aValue && !(r.isPlaceholder(call) && r.assignedTo[call].at == inner.Pos())
}

func (c *carrier) expression(name string) string {
	if c.isRequest {
		return name + ".Context()"
	}
	return name
}

// importsOf returns the names under which the file imports p.
func (s *fileSurveyor) importsOf(p *types.Package) (found []*types.PkgName) {
	scope := s.info.Scopes[s.file.Syntax]
	for _, name := range scope.Names() {
		if imported, ok := scope.Lookup(name).(*types.PkgName); ok && imported.Imported() == p {
			found = append(found, imported)
		}
	}
	return found
}

// qualified returns a way to write object that works at all the positions, and notes its import.
func (s *fileSurveyor) qualified(object types.Object, positions []token.Pos) string {
	p := object.Pkg()
	if p == s.file.Package.Types {
		return object.Name()
	}
	alwaysMeans := func(name string, wanted types.Object) bool {
		return s.meaning(name, s.file.Syntax.Package) == wanted &&
			!slices.ContainsFunc(positions, func(at token.Pos) bool { return s.meaning(name, at) != wanted })
	}
	name := firstFree(p.Name(), func(name string) bool {
		return !alwaysMeans(name, nil) || slices.ContainsFunc(s.layout.Imports, func(other imports.Import) bool {
			return other.Name == name && other.Path != p.Path()
		})
	})
	for _, existing := range s.importsOf(p) {
		if alwaysMeans(existing.Name(), existing) {
			name = existing.Name()
			break
		}
	}
	s.noteImport(name, p)
	return name + "." + object.Name()
}
