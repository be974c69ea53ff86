// Package imports brings an edited file's imports and layout up to date.
package imports

import (
	"go/ast"
	"go/format"
	"go/parser"
	"go/token"
	"strconv"
	"strings"
)

// An Import is an alias if Name isn't its package's own name.
type Import struct {
	Name, Path string
	IsAlias    bool
}

// Tidy gives edited each of the imports if and only if it uses it. It formats the result only if
// original was formatted, so that a patch has no unrelated changes.
func Tidy(original, edited string, imports []Import) (string, error) {
	for _, wanted := range imports {
		f, err := parse(edited)
		if err != nil {
			return "", err
		}
		switch declaration, spec := f.find(wanted); {
		case spec == nil && f.uses(wanted.Name):
			edited = f.with(wanted)
		case spec != nil && !f.uses(wanted.Name):
			edited = f.without(declaration, spec)
		}
	}
	if formatted, err := format.Source([]byte(original)); err != nil || string(formatted) != original {
		return edited, nil
	}
	formatted, err := format.Source([]byte(edited))
	return string(formatted), err
}

type file struct {
	text   string
	syntax *ast.File
}

func parse(text string) (file, error) {
	syntax, err := parser.ParseFile(token.NewFileSet(), "", text, parser.ParseComments)
	return file{text, syntax}, err
}

func (f file) offset(pos token.Pos) int { return int(pos - f.syntax.FileStart) }

// splice replaces a range, and writes any new lines as the file does.
func (f file) splice(from, to int, text string) string {
	if strings.Contains(f.text, "\r\n") {
		text = strings.ReplaceAll(text, "\n", "\r\n")
	}
	return f.text[:from] + text + f.text[to:]
}

// uses reports whether name comes before a dot somewhere that the file doesn't declare it.
func (f file) uses(name string) bool {
	for node := range ast.Preorder(f.syntax) {
		if selector, ok := node.(*ast.SelectorExpr); ok {
			if left, ok := selector.X.(*ast.Ident); ok && left.Name == name && left.Obj == nil {
				return true
			}
		}
	}
	return false
}

func (f file) declarations() (found []*ast.GenDecl) {
	for _, declaration := range f.syntax.Decls {
		if general, ok := declaration.(*ast.GenDecl); ok && general.Tok == token.IMPORT {
			found = append(found, general)
		}
	}
	return found
}

func pathOf(spec *ast.ImportSpec) string {
	path, _ := strconv.Unquote(spec.Path.Value) // The parser has checked it.
	return path
}

func (f file) find(wanted Import) (*ast.GenDecl, *ast.ImportSpec) {
	for _, declaration := range f.declarations() {
		for _, spec := range declaration.Specs {
			spec := spec.(*ast.ImportSpec)
			hasName := spec.Name == nil && !wanted.IsAlias || spec.Name != nil && spec.Name.Name == wanted.Name
			if hasName && pathOf(spec) == wanted.Path {
				return declaration, spec
			}
		}
	}
	return nil, nil
}

// group is the same for paths that usually share a paragraph: "" for the standard library, and
// otherwise the host.
func group(path string) string {
	if host, _, _ := strings.Cut(path, "/"); strings.Contains(host, ".") {
		return host
	}
	return ""
}

func (f file) with(wanted Import) string {
	line := strconv.Quote(wanted.Path)
	if wanted.IsAlias {
		line = wanted.Name + " " + line
	}
	declarations := f.declarations()
	if declarations == nil {
		at := f.offset(startOf(f.syntax.Decls[0]))
		return f.splice(at, at, "import "+line+"\n\n")
	}

	block := declarations[0]
	if !block.Lparen.IsValid() {
		only := block.Specs[0].(*ast.ImportSpec)
		from, to := f.offset(only.Pos()), f.offset(endOf(only))
		first, second, gap := line, f.text[from:to], "\n\t"
		if group(wanted.Path) != group(pathOf(only)) {
			gap = "\n\n\t"
		}
		if group(wanted.Path) != "" {
			first, second = second, first
		}
		return f.splice(from, to, "(\n\t"+first+gap+second+"\n)")
	}
	for _, spec := range block.Specs {
		if group(pathOf(spec.(*ast.ImportSpec))) == group(wanted.Path) {
			at := f.offset(startOf(spec))
			return f.splice(at, at, line+"\n\t")
		}
	}
	if group(wanted.Path) == "" {
		at := f.offset(block.Lparen) + 1
		return f.splice(at, at, "\n\t"+line+"\n")
	}
	at := f.offset(block.Rparen)
	return f.splice(at, at, "\n\t"+line+"\n")
}

func (f file) without(declaration *ast.GenDecl, spec *ast.ImportSpec) string {
	from, to := f.offset(spec.Pos()), f.offset(endOf(spec))
	if len(declaration.Specs) == 1 {
		from, to = f.offset(declaration.Pos()), max(to, f.offset(declaration.End()))
	}
	before := f.text[:from]
	after := strings.TrimPrefix(strings.TrimLeft(f.text[to:], " \t"), ";")
	if indented := strings.TrimRight(before, " \t"); strings.HasSuffix(indented, "\n") {
		if rest, isAlone := strings.CutPrefix(strings.TrimPrefix(after, "\r"), "\n"); isAlone {
			return indented + rest
		}
	}
	return before + after
}

// startOf and endOf include a node's comments.
func startOf(node ast.Node) token.Pos {
	var doc *ast.CommentGroup
	switch node := node.(type) {
	case *ast.FuncDecl:
		doc = node.Doc
	case *ast.GenDecl:
		doc = node.Doc
	case *ast.ImportSpec:
		doc = node.Doc
	}
	if doc != nil {
		return doc.Pos()
	}
	return node.Pos()
}

func endOf(spec *ast.ImportSpec) token.Pos {
	if spec.Comment != nil {
		return spec.Comment.End()
	}
	return spec.End()
}
