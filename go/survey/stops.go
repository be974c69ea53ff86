package survey

import (
	"go/ast"
	"go/types"
	"strings"
)

// A fate is what becomes of the code that makes a call.
type fate int

const (
	returns fate = iota // or it may
	unwinds             // it only runs what it has deferred
	halts
)

// The standard library's functions and methods that never return, by their package and name.
var libraryFates = map[string]fate{
	"os.Exit": halts, "syscall.Exit": halts, "runtime.Goexit": unwinds,
	"log.Fatal": halts, "log.Fatalf": halts, "log.Fatalln": halts,
	"log.Panic": unwinds, "log.Panicf": unwinds, "log.Panicln": unwinds,
	"testing.Fatal": unwinds, "testing.Fatalf": unwinds, "testing.FailNow": unwinds,
	"testing.Skip": unwinds, "testing.Skipf": unwinds, "testing.SkipNow": unwinds,
}

// fateOf takes a call to return, unless the code shows that it can't.
func (s *surveyor) fateOf(info *types.Info, call *ast.CallExpr) fate {
	name, _ := calledName(call)
	switch called := info.Uses[name].(type) {
	case *types.Builtin:
		if called.Name() == "panic" {
			return unwinds
		}
	case *types.Func:
		if f := s.declared[called.Pos()]; f != nil {
			return s.fateOfOwn(f)
		}
		if called.Pkg() != nil {
			return libraryFates[called.Pkg().Path()+"."+called.Name()]
		}
	}
	return returns
}

func (s *surveyor) fateOfOwn(f *function) fate {
	if _, isKnown := s.fates[f]; !isKnown && f.hasBody() {
		s.fates[f] = returns // for a recursion
		s.fates[f] = s.findFate(f)
	}
	return s.fates[f]
}

func (f *function) hasBody() bool {
	declaration, ok := f.node.(*ast.FuncDecl)
	return ok && declaration.Body != nil
}

func (s *surveyor) findFate(f *function) fate {
	untilUnwound := func(at *step) []*step {
		if at.fate == unwinds {
			return nil
		}
		return at.next
	}
	found := halts
	for _, at := range reach([]*step{s.newTracer(f.info).traceBody(f.node)}, untilUnwound) {
		if at == at.exit || at.isDeferred && s.mayRecover(f.info, at.call) {
			return returns
		}
		if at.fate == unwinds {
			found = unwinds
		}
	}
	return found
}

// mayRecover reports whether a deferred call could turn a panic into a return.
func (s *surveyor) mayRecover(info *types.Info, call *ast.CallExpr) bool {
	if literal, ok := ast.Unparen(call.Fun).(*ast.FuncLit); ok {
		return callsRecover(info, literal)
	}
	name, _ := calledName(call)
	switch called := info.Uses[name].(type) {
	case *types.Builtin:
		return false
	case *types.Func:
		if f := s.declared[called.Pos()]; f != nil {
			return !f.hasBody() || callsRecover(f.info, f.node)
		}
		receiver := called.Signature().Recv()
		return receiver != nil && types.IsInterface(receiver.Type()) || strings.HasPrefix(s.placeOf(called.Pos()), "vendor/")
	}
	return true
}

func callsRecover(info *types.Info, function ast.Node) bool {
	for node := range ast.Preorder(function) {
		if name, ok := node.(*ast.Ident); ok && info.Uses[name] == types.Universe.Lookup("recover") {
			return true
		}
	}
	return false
}
