package load

import (
	"fmt"
	"go/ast"
	"go/build"
	"go/parser"
	"go/token"
	"go/types"
	"os"
	"path/filepath"
	"sync"
)

// A library is an installation's standard library. It's read from source, since the sandbox can't
// run the go command.
type library struct {
	build    build.Context
	fset     *token.FileSet
	lock     sync.Mutex
	packages map[string]*types.Package
	asked    map[*types.Package][]types.Type
}

// Reading net/http takes most of a second, so modules share what has been read, by its root.
var libraries sync.Map

func libraryAt(root string) *library {
	shared, _ := libraries.LoadOrStore(root, &library{
		build:    buildContext(root),
		fset:     token.NewFileSet(),
		packages: map[string]*types.Package{"unsafe": types.Unsafe},
		asked:    map[*types.Package][]types.Type{},
	})
	return shared.(*library)
}

func buildContext(root string) build.Context {
	context := build.Default
	context.GOROOT, context.GOPATH, context.CgoEnabled = root, "", false
	return context
}

// HasLibrary reports whether root is a Go installation.
func HasLibrary(root string) bool {
	return isFolder(filepath.Join(root, "src", "context"))
}

func isFolder(path string) bool {
	info, err := os.Stat(path)
	return err == nil && info.IsDir()
}

func (l *library) Import(path string) (*types.Package, error) {
	if !isFolder(filepath.Join(l.build.GOROOT, "src", path)) {
		return nil, fmt.Errorf("it isn't in the module, its vendor folder or the standard library")
	}
	l.lock.Lock()
	defer l.lock.Unlock()
	return l.read(path)
}

func (l *library) askedBy(p *types.Package) []types.Type {
	l.lock.Lock()
	defer l.lock.Unlock()
	return l.asked[p]
}

func (l *library) read(path string) (*types.Package, error) {
	if known := l.packages[path]; known != nil {
		return known, nil
	}
	folder := filepath.Join(l.build.GOROOT, "src", path)
	if !isFolder(folder) {
		return l.readFrom(filepath.Join(l.build.GOROOT, "src", "vendor", path), "vendor/"+path)
	}
	return l.readFrom(folder, path)
}

func (l *library) readFrom(folder, path string) (*types.Package, error) {
	if known := l.packages[path]; known != nil {
		return known, nil
	}
	listing, err := l.build.ImportDir(folder, 0)
	if err != nil {
		return nil, err
	}
	var files []*ast.File
	for _, name := range listing.GoFiles {
		file, err := parser.ParseFile(l.fset, filepath.Join(folder, name), nil, parser.SkipObjectResolution)
		if err != nil {
			return nil, err
		}
		files = append(files, file)
	}
	config := types.Config{Importer: importer(l.read), IgnoreFuncBodies: true, Sizes: sizes}
	checked, err := config.Check(path, l.fset, files, nil)
	if err != nil {
		return nil, err
	}
	l.packages[path], l.asked[checked] = checked, askedIn(l.fset, checked, files)
	return checked, nil
}

var sizes = types.SizesFor("gc", build.Default.GOARCH)

type importer func(path string) (*types.Package, error)

func (f importer) Import(path string) (*types.Package, error) { return f(path) }
