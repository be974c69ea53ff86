package survey

import (
	"go/ast"
	"go/token"
	"go/types"
)

// A cell is something that facts are about. Most are a variable, or a part of one such as s.cancel.
type cell struct {
	at   token.Pos // where the variable is declared
	sort cellSort
	part string
}

type cellSort int

const (
	plainCell cellSort = iota
	// A variable that's declared again, as in a loop, is a new one. A deferred literal may still have an old
	// one, which no step can write.
	oldVariable
	// This is t.Context(). Its position is that of the function or literal that t belongs to.
	testContext
)

var noCell cell

func (c cell) old() cell { return cell{at: c.at, sort: oldVariable} }

// current returns the variable that has taken an old one's place, and any other cell as it is.
func (c cell) current() cell {
	if c.sort == oldVariable {
		return cell{at: c.at}
	}
	return c
}

func (b *body) testContext() cell { return cell{at: b.function.Pos(), sort: testContext} }

func (c cell) isVariable() bool { return c.sort == plainCell && c.part == "" }

func (f *function) hasLocal(c cell) bool { return c.isVariable() && spans(f.node, c.at) }

// cellOf returns the cell that a value is read from or assigned to, even if it's converted.
func (s *fileSurveyor) cellOf(value ast.Expr) cell {
	switch value := ast.Unparen(value).(type) {
	case *ast.Ident:
		if used, ok := s.info.Uses[value].(*types.Var); ok {
			return cell{at: used.Pos()}
		}
		if value != nil && value.Name != "_" && s.info.Uses[value] == nil {
			return cell{at: value.Pos()}
		}
	case *ast.StarExpr:
		return s.cellOf(value.X)
	case *ast.SelectorExpr, *ast.IndexExpr:
		if whole := s.info.Uses[wholeOf(value)]; whole != nil {
			return cell{at: whole.Pos(), part: types.ExprString(value)}
		}
	case *ast.CallExpr:
		if s.isConversion(value) {
			return s.cellOf(value.Args[0])
		}
	}
	return noCell
}
