package survey

import (
	"go/ast"
	"go/token"
	"go/types"
	"slices"
)

// A follower is told where Go's syntax moves values. P is how it describes a value, or a place for one.
// The joiner and the router are followers, and stores.go says why it takes both.
type follower[P any] interface {
	source(value ast.Expr) P
	sourceAmong(call ast.Expr, i int) P // one of a call's several results
	target(assigned ast.Expr) P
	field(field *types.Var, at token.Pos) P
	result(of *function, i int, at token.Pos) P
	give(to, from P, at token.Pos)
	canSkip(from P) bool // whether it needn't be told where a value goes, which saves finding that

	// visit sees each node first. It deals with the moves that followers take differently, such as calls.
	// around has the function and the literals that the node is in, with the innermost last.
	visit(node ast.Node, around []*function)
}

// followMoves tells f of the assignments, declarations, returns and struct literals in a file.
func followMoves[P any](s *fileSurveyor, f follower[P]) {
	for _, declaration := range s.file.Syntax.Decls {
		followMovesIn(s, f, declaration, nil)
	}
}

func followMovesIn[P any](s *fileSurveyor, f follower[P], root ast.Node, around []*function) {
	ast.Inspect(root, func(node ast.Node) bool {
		if node == nil {
			return false
		}
		f.visit(node, around)
		switch node := node.(type) {
		case *ast.FuncDecl:
			around = []*function{s.declared[node.Name.Pos()]}
		case *ast.FuncLit:
			followMovesIn(s, f, node.Body, append(slices.Clip(around), s.written[node]))
			return false
		case *ast.AssignStmt:
			giveAll(s, f, node.Rhs, func(i int) P { return f.target(node.Lhs[i]) })
		case *ast.ValueSpec:
			giveAll(s, f, node.Values, func(i int) P { return f.target(node.Names[i]) })
		case *ast.ReturnStmt:
			giveAll(s, f, node.Results, func(i int) P { return f.result(around[len(around)-1], i, node.Pos()) })
		case *ast.CompositeLit:
			giveFields(s, f, node)
		}
		return true
	})
}

// giveAll reads all of a list's values before it asks where any of them goes.
func giveAll[P any](s *fileSurveyor, f follower[P], values []ast.Expr, to func(i int) P) {
	var room [4]P
	for i, from := range appendSources(room[:0], s, f, values) {
		if !f.canSkip(from) {
			f.give(to(i), from, nth(values, i).Pos())
		}
	}
}

// appendSources takes a list of values, which one call may give.
func appendSources[P any](sources []P, s *fileSurveyor, f follower[P], values []ast.Expr) []P {
	for _, value := range values {
		if results := s.severalResults(value); results != nil {
			for i := range results.Len() {
				sources = append(sources, f.sourceAmong(value, i))
			}
		} else {
			sources = append(sources, f.source(value))
		}
	}
	return sources
}

func giveFields[P any](s *fileSurveyor, f follower[P], literal *ast.CompositeLit) {
	fields, isStruct := baseType(s.info.TypeOf(literal)).Underlying().(*types.Struct)
	if !isStruct {
		return
	}
	for i, value := range literal.Elts {
		field := fields.Field(i)
		if pair, ok := value.(*ast.KeyValueExpr); ok {
			field, value = s.info.Uses[pair.Key.(*ast.Ident)].(*types.Var), pair.Value
		}
		f.give(f.field(field, value.Pos()), f.source(value), value.Pos())
	}
}
