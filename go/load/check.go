package load

import (
	"errors"
	"go/ast"
	"go/types"
	"slices"
	"strings"
	"sync"
)

// imports returns the module's packages that p's tests import, or that its other files do.
func (m *Module) imports(p *Package, ofTests bool) (found []*Package) {
	for _, file := range p.Files {
		for _, path := range file.Imports {
			if imported := m.byPath[path]; imported != nil && file.IsTest() == ofTests {
				found = append(found, imported)
			}
		}
	}
	return found
}

// withImporters returns the packages, and all that depend on them.
func (m *Module) withImporters(packages []*Package) (found []*Package) {
	importers := map[*Package][]*Package{}
	for _, p := range m.Packages {
		for _, imported := range append(m.imports(p, false), m.imports(p, true)...) {
			importers[imported] = append(importers[imported], p)
		}
	}
	isFound := map[*Package]bool{}
	for len(packages) > 0 {
		p := packages[0]
		packages = packages[1:]
		if !isFound[p] {
			isFound[p] = true
			found = append(found, p)
			packages = append(packages, importers[p]...)
		}
	}
	return found
}

// importCycle reports a package that imports itself, even by way of its own tests. go/types leaves
// that to its caller.
func (m *Module) importCycle() []string {
	imports := map[*Package][]*Package{}
	for _, p := range m.Packages {
		imports[p] = m.imports(p, false)
	}
	for _, start := range m.Packages {
		seen := map[*Package]bool{}
		var route func(next []*Package) string
		route = func(next []*Package) string {
			for _, p := range next {
				if p == start {
					return " imports " + p.Path
				}
				if !seen[p] {
					seen[p] = true
					if rest := route(imports[p]); rest != "" {
						return " imports " + p.Path + rest
					}
				}
			}
			return ""
		}
		if cycle := route(append(m.imports(start, true), imports[start]...)); cycle != "" {
			return []string{"import cycle: " + start.Path + cycle}
		}
	}
	return nil
}

// check type-checks the packages, which must include all of their importers.
//
// Test files are added to their packages afterward, and external tests come last. That way two
// packages' tests may import each other's package, and there's still one object for each function.
func (m *Module) check(packages []*Package, withInfo bool) []string {
	for _, p := range packages {
		p.Types = nil
	}
	// Each unchecked package has a job, which first waits for those that the package imports.
	jobs := map[*Package]func(){}
	run := func(p *Package) {
		if job := jobs[p]; job != nil {
			job()
		}
	}
	for _, p := range m.Packages {
		if p.Types == nil {
			jobs[p] = sync.OnceFunc(func() {
				for _, imported := range m.imports(p, false) {
					run(imported)
				}
				m.reset(p, withInfo)
				p.checkFiles(false)
			})
		}
	}

	var needed, external []*Package
	for _, p := range packages {
		needed = append(append(needed, p), m.imports(p, true)...)
	}
	inParallel(needed, run)
	for _, p := range packages {
		if strings.HasSuffix(p.Path, "_test") && !slices.ContainsFunc(p.Files, isOrdinary) {
			external = append(external, p)
		} else {
			p.checkFiles(true) // This changes a scope that other packages read.
		}
	}
	inParallel(external, func(p *Package) { p.checkFiles(true) })

	var problems []string
	for _, p := range m.Packages {
		problems = append(problems, p.errors...)
	}
	return problems
}

func isOrdinary(file *File) bool { return !file.IsTest() }

func inParallel(packages []*Package, do func(*Package)) {
	var group sync.WaitGroup
	for _, p := range packages {
		group.Add(1)
		go func() {
			defer group.Done()
			do(p)
		}()
	}
	group.Wait()
}

func (p *Package) checkFiles(tests bool) {
	var files []*ast.File
	for _, file := range p.Files {
		if file.IsTest() == tests {
			files = append(files, file.Syntax)
		}
	}
	if files != nil {
		_ = p.checker.Files(files) // Every error also goes to p.errors.
	}
}

// reset forgets what's known about p, and gives it a new checker.
func (m *Module) reset(p *Package, withInfo bool) {
	config := &types.Config{
		Sizes:            sizes,
		IgnoreFuncBodies: p.IsVendored,
		Error:            func(err error) { p.errors = append(p.errors, err.Error()) },
		Importer: importer(func(path string) (*types.Package, error) {
			if !mayImport(p.Path, path) {
				return nil, errors.New("it's internal")
			}
			imported, err := m.Import(path)
			if err == nil && imported.Name() == "main" && p.Path != path+"_test" {
				return nil, errors.New("it's a program")
			}
			return imported, err
		}),
	}
	if !p.IsVendored {
		config.GoVersion = m.goVersion
	}
	p.Types, p.Info, p.errors = types.NewPackage(p.Path, ""), nil, nil
	if withInfo {
		p.Info = &types.Info{
			Types:      map[ast.Expr]types.TypeAndValue{},
			Defs:       map[*ast.Ident]types.Object{},
			Uses:       map[*ast.Ident]types.Object{},
			Selections: map[*ast.SelectorExpr]*types.Selection{},
			Scopes:     map[ast.Node]*types.Scope{},
		}
	}
	p.checker = types.NewChecker(config, m.Fset, p.Types, p.Info)
}

// mayImport applies Go's rule for folders named internal.
func mayImport(from, path string) bool {
	at := strings.LastIndex("/"+path+"/", "/internal/")
	return at < 0 || at > 0 && strings.HasPrefix(strings.TrimSuffix(from, "_test")+"/", path[:at])
}
