package survey

import (
	"fmt"
	"go/ast"
	"go/types"
	"sync"
)

// A walk finds the calls, placeholders and function values in one declaration.
type walk struct {
	*fileSurveyor
	name     string
	literals int
	// These are names that are being called, and placeholders that are only a default for nil.
	isSettled map[ast.Node]bool
}

func (s *fileSurveyor) findUses(name string, node ast.Node) {
	w := &walk{fileSurveyor: s, name: name, isSettled: map[ast.Node]bool{}}
	w.visit(node, sync.OnceValue(func() *function {
		if declaration, ok := node.(*ast.FuncDecl); ok {
			return s.declared[declaration.Name.Pos()]
		}
		initializer := s.add(name, node, nil)
		initializer.pin("initializer", "")
		return initializer
	}))
}

// visit takes the function that holds root lazily, so that a variable is only listed if it calls one.
func (w *walk) visit(root ast.Node, holder func() *function) {
	ast.Inspect(root, func(node ast.Node) bool {
		switch node := node.(type) {
		case *ast.FuncLit:
			if carrier := w.kind.carrierOf(w.info.TypeOf(node).(*types.Signature)); carrier != nil {
				w.literals++
				literal := w.add(fmt.Sprintf("%s.func%d", w.name, w.literals), node, carrier)
				w.addSignature(literal, node.Type, holder())
				w.visit(node.Body, func() *function { return literal })
				return false
			}
		case *ast.AssignStmt:
			w.settleDefaults(node, holder)
		case *ast.CallExpr:
			w.visitCall(node, holder)
		case *ast.Ident:
			if used := w.functionNamed(node); used != nil && !w.isSettled[node] {
				used.pin("used_as_value", w.place(node))
			}
		}
		return true
	})
}

func (w *walk) functionNamed(name *ast.Ident) *function {
	if used, ok := w.info.Uses[name].(*types.Func); ok {
		return w.declared[used.Pos()]
	}
	return nil
}

// settleDefaults passes over the placeholder in `if ctx == nil { ctx = context.TODO() }`.
func (w *walk) settleDefaults(assignment *ast.AssignStmt, holder func() *function) {
	for i, left := range assignment.Lhs {
		name, ok := left.(*ast.Ident)
		if !ok || len(assignment.Rhs) != len(assignment.Lhs) {
			continue
		}
		if carrier := holder().carrier; carrier != nil && w.info.Uses[name] == carrier.variable {
			w.isSettled[ast.Unparen(assignment.Rhs[i])] = true
		}
	}
}

func (w *walk) visitCall(call *ast.CallExpr, holder func() *function) {
	name, selector := calledName(call)
	w.isSettled[name] = true
	if w.info.Uses[name] == w.kind.placeholder {
		if !w.isSettled[call] {
			w.addPlaceholder(holder(), call)
		}
		return
	}
	callee := w.functionNamed(name)
	if callee == nil {
		return
	}
	w.Calls = append(w.Calls, Call{Caller: holder().id, Callee: callee.id})
	if !callee.HasContext {
		w.addSlot(holder(), callee, call, selector)
	}
	if len(call.Args) == 1 {
		if _, isSpread := w.info.TypeOf(call.Args[0]).(*types.Tuple); isSpread {
			callee.pin("spread_call", w.place(call))
		}
	}
}
