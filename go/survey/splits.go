package survey

import (
	"go/ast"
	"slices"
	"strings"
)

// A Split is explained in src/layout.stet.
type Split struct {
	Function, Next int
	Plain, Gained  Edit
}

// A sharedType is the type in a declaration such as a, b func().
type sharedType struct {
	hooks  []*function
	syntax ast.Expr
	ending string // what would end one name's declaration, and begin the next
}

func (s *fileSurveyor) noteSharedVariables(spec *ast.ValueSpec) {
	if len(spec.Names) < 2 || funcTypeIn(spec.Type) == nil {
		return
	}
	ending := "; var"
	ast.Inspect(s.file.Syntax, func(node ast.Node) bool {
		if group, ok := node.(*ast.GenDecl); ok && group.Lparen.IsValid() && slices.Contains(group.Specs, ast.Spec(spec)) {
			ending = ";"
		}
		return node != nil && spans(node, spec.Pos())
	})
	if spec.Values != nil {
		ending = ""
	}
	s.noteSharedType(spec.Names, spec.Type, ending)
}

// noteSharedType takes the names that a declaration gives one type. If it can't be split, as it can't
// with no ending, their hooks are joined.
func (s *fileSurveyor) noteSharedType(names []*ast.Ident, syntax ast.Expr, ending string) {
	if len(names) < 2 || funcTypeIn(syntax) == nil || s.hooks[s.info.Defs[names[0]]] == nil {
		return
	}
	funcTypes := 0
	for node := range ast.Preorder(syntax) {
		if _, ok := node.(*ast.FuncType); ok {
			funcTypes++
		}
	}
	shared := sharedType{syntax: syntax, ending: ending}
	canSplit := ending != "" && funcTypes == 1
	for i, name := range names {
		h := s.hooks[s.info.Defs[name]]
		shared.hooks = append(shared.hooks, h)
		if i < len(names)-1 {
			h.syntax = nil // What's written is the last one's.
			canSplit = canSplit && strings.HasPrefix(s.file.Text[s.offset(name.End()):], ",")
		}
	}
	if canSplit {
		s.sharedTypes = append(s.sharedTypes, shared)
		return
	}
	for _, h := range shared.hooks {
		h.link(shared.hooks[0], byMatch)
	}
}

// splits returns a way to end the declaration after each name but the last.
func (s *fileSurveyor) splits(shared sharedType, typeName string) (found []Split) {
	from, to := s.offset(shared.syntax.Pos()), s.offset(shared.syntax.End())
	gain := s.gainOfType(funcTypeIn(shared.syntax), typeName)[0]
	plain, gained := s.file.Text[from:to], s.file.Text[from:gain.From]+gain.Text+s.file.Text[gain.To:to]
	changesWith := func(h *function) int {
		if h.mayGain() {
			return h.joined.callee.id
		}
		return h.id
	}
	for i, next := range shared.hooks[1:] {
		h := shared.hooks[i]
		comma := s.offset(h.node.End())
		found = append(found, Split{
			Function: changesWith(h), Next: changesWith(next),
			Plain:  Edit{comma, comma + 1, " " + plain + shared.ending},
			Gained: Edit{comma, comma + 1, " " + gained + shared.ending},
		})
	}
	return found
}
