// Package load parses and type-checks a Go module that's held in memory.
package load

import (
	"cmp"
	"errors"
	"fmt"
	"go/ast"
	"go/parser"
	"go/scanner"
	"go/token"
	"go/types"
	"io"
	"maps"
	"path"
	"slices"
	"strconv"
	"strings"
)

// A Source is a file's text, with its path from the module's root.
type Source struct{ Path, Text string }

type File struct {
	Source
	Syntax  *ast.File
	Imports []string
	Package *Package
}

func (f *File) IsTest() bool { return strings.HasSuffix(f.Path, "_test.go") }

// A Package includes its own tests. External tests are a package of their own.
type Package struct {
	Path       string
	IsVendored bool
	Files      []*File
	Types      *types.Package
	Info       *types.Info // This is only set by Describe.

	checker *types.Checker
	errors  []string
}

type Module struct {
	Fset     *token.FileSet
	Packages []*Package
	LeftOut  []string

	isDescribed bool
	goVersion   string
	library     *library
	byPath      map[string]*Package
	files       map[string]*File
}

// New returns the module, or the reasons why it doesn't compile.
func New(modulePath, goVersion string, sources []Source, root string, tags []string) (*Module, []string) {
	library := libraryAt(root)
	m := &Module{
		Fset: library.fset, goVersion: "go" + goVersion, library: library,
		byPath: map[string]*Package{}, files: map[string]*File{},
	}
	var problems []string
	for _, source := range sources {
		problems = append(problems, m.add(source, modulePath, tags)...)
	}
	m.Packages = slices.SortedFunc(maps.Values(m.byPath), func(a, b *Package) int {
		return cmp.Compare(a.Path, b.Path)
	})
	if problems == nil {
		problems = m.importCycle()
	}
	if problems == nil {
		problems = m.check(m.own(), false)
	}
	return m, problems
}

func (m *Module) add(source Source, modulePath string, tags []string) []string {
	context := m.library.build
	context.BuildTags = tags
	context.OpenFile = func(string) (io.ReadCloser, error) {
		return io.NopCloser(strings.NewReader(source.Text)), nil
	}
	isBuilt, err := context.MatchFile(path.Split(source.Path))
	if err != nil {
		return []string{fmt.Sprintf("%s: %v", source.Path, err)}
	}
	file := &File{Source: source}
	if isBuilt {
		if problems := m.parse(file); problems != nil {
			return problems
		}
	}
	importPath, isVendored := strings.CutPrefix(path.Dir(source.Path), "vendor/")
	if !isBuilt || slices.Contains(file.Imports, "C") || isVendored && file.IsTest() {
		if !isVendored {
			m.LeftOut = append(m.LeftOut, source.Path)
		}
		return nil
	}
	if !isVendored {
		importPath = path.Join(modulePath, importPath)
	}
	if file.IsTest() && strings.HasSuffix(file.Syntax.Name.Name, "_test") {
		importPath += "_test"
	}
	if m.byPath[importPath] == nil {
		m.byPath[importPath] = &Package{Path: importPath, IsVendored: isVendored}
	}
	file.Package = m.byPath[importPath]
	file.Package.Files = append(file.Package.Files, file)
	m.files[source.Path] = file
	return nil
}

func (m *Module) parse(file *File) (problems []string) {
	syntax, err := parser.ParseFile(m.Fset, file.Path, file.Text, parser.ParseComments|parser.SkipObjectResolution)
	var list scanner.ErrorList
	if errors.As(err, &list) {
		for _, problem := range list {
			problems = append(problems, problem.Error())
		}
		return problems
	}
	if file.Syntax != nil {
		m.Fset.RemoveFile(m.Fset.File(file.Syntax.Package))
	}
	file.Syntax, file.Imports = syntax, nil
	for _, spec := range syntax.Imports {
		imported, _ := strconv.Unquote(spec.Path.Value) // The parser has checked it.
		file.Imports = append(file.Imports, imported)
	}
	return nil
}

// own returns the packages that aren't vendored.
func (m *Module) own() []*Package {
	return slices.DeleteFunc(slices.Clone(m.Packages), func(p *Package) bool { return p.IsVendored })
}

// CheckWith replaces some files, and checks again all that they could affect. After it has reported
// a problem, the module is of no further use.
func (m *Module) CheckWith(changed []Source) []string {
	m.isDescribed = false
	var packages []*Package
	hasNewImports := false
	for _, source := range changed {
		file := m.files[source.Path]
		imports := file.Imports
		file.Text = source.Text
		if problems := m.parse(file); problems != nil {
			return problems
		}
		hasNewImports = hasNewImports || !slices.Equal(imports, file.Imports)
		packages = append(packages, file.Package)
	}
	if hasNewImports {
		if problems := m.importCycle(); problems != nil {
			return problems
		}
	}
	return m.check(m.withImporters(packages), false)
}

// Describe returns the module's own packages, with their Info filled in.
func (m *Module) Describe() []*Package {
	own := m.own()
	if m.isDescribed {
		return own
	}
	m.isDescribed = true
	if problems := m.check(m.withImporters(own), true); problems != nil {
		panic("only a module that compiles can be described: " + problems[0])
	}
	return own
}

// Import returns a package of the module, its vendor folder or the standard library.
func (m *Module) Import(path string) (*types.Package, error) {
	if found := m.byPath[path]; found != nil {
		if found.Types == nil {
			return nil, errors.New("it's vendored, but the module doesn't use it")
		}
		return found.Types, nil
	}
	return m.library.Import(path)
}
