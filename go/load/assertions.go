package load

import (
	"go/ast"
	"go/token"
	"go/types"
)

// EachAssertion visits each type that a file asks a value about, by an assertion or a type switch.
func EachAssertion(file *ast.File, visit func(value, asked ast.Expr)) {
	for node := range ast.Preorder(file) {
		switch node := node.(type) {
		case *ast.TypeAssertExpr:
			if node.Type != nil {
				visit(node.X, node.Type)
			}
		case *ast.TypeSwitchStmt:
			for _, clause := range node.Body.List {
				for _, asked := range clause.(*ast.CaseClause).List {
					visit(subjectOf(node), asked)
				}
			}
		}
	}
}

func subjectOf(node *ast.TypeSwitchStmt) ast.Expr {
	if assignment, ok := node.Assign.(*ast.AssignStmt); ok {
		return assignment.Rhs[0].(*ast.TypeAssertExpr).X
	}
	return node.Assign.(*ast.ExprStmt).X.(*ast.TypeAssertExpr).X
}

// AskedBy returns the interfaces that a vendored or a library package asks values about at run time.
func (m *Module) AskedBy(p *types.Package) []types.Type {
	found := m.byPath[p.Path()]
	if found == nil {
		return m.library.askedBy(p)
	}
	if !found.IsVendored {
		return nil
	}
	var files []*ast.File
	for _, file := range found.Files {
		files = append(files, file.Syntax)
	}
	return askedIn(m.Fset, p, files)
}

// askedIn works on a package whose bodies weren't checked, so it can't look up a name that a body
// declares. In its place, it takes every type that's declared in a body.
func askedIn(fset *token.FileSet, p *types.Package, files []*ast.File) (found []types.Type) {
	add := func(asked ast.Expr) {
		info := &types.Info{Types: map[ast.Expr]types.TypeAndValue{}}
		err := types.CheckExpr(fset, p, asked.Pos(), asked, info)
		if result := info.Types[asked]; err == nil && result.IsType() && types.IsInterface(result.Type) {
			found = append(found, result.Type)
		}
	}
	for _, file := range files {
		EachAssertion(file, func(_, asked ast.Expr) { add(asked) })
		for node := range ast.Preorder(file) {
			if local, ok := node.(*ast.DeclStmt); ok {
				for _, spec := range local.Decl.(*ast.GenDecl).Specs {
					if spec, ok := spec.(*ast.TypeSpec); ok {
						add(spec.Type)
					}
				}
			}
		}
	}
	return found
}
