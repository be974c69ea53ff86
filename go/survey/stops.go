package survey

import (
	"go/ast"
	"go/types"
	"strings"
)

// A fate is what becomes of the code that makes a call.
type fate int

const (
	returns fate = iota // or it may
	unwinds             // it only runs what it has deferred
	halts
)

// The standard library's functions and methods that never return, by their package and name.
var libraryFates = map[string]fate{
	"os.Exit": halts, "syscall.Exit": halts, "runtime.Goexit": unwinds,
	"log.Fatal": halts, "log.Fatalf": halts, "log.Fatalln": halts,
	"log.Panic": unwinds, "log.Panicf": unwinds, "log.Panicln": unwinds,
	"testing.Fatal": unwinds, "testing.Fatalf": unwinds, "testing.FailNow": unwinds,
	"testing.Skip": unwinds, "testing.Skipf": unwinds, "testing.SkipNow": unwinds,
}

// fateOf takes a call to return, unless the code shows that it can't.
func (s *fileSurveyor) fateOf(call *ast.CallExpr) fate {
	name, _ := calledName(call)
	switch called := s.info.Uses[name].(type) {
	case *types.Builtin:
		if called.Name() == "panic" {
			return unwinds
		}
	case *types.Func:
		if f := s.declared[called.Pos()]; f != nil {
			return s.fateOfOwn(f)
		}
		if called.Pkg() != nil {
			return libraryFates[called.Pkg().Path()+"."+called.Name()]
		}
	}
	return returns
}

func (s *surveyor) fateOfOwn(f *function) fate {
	if _, isKnown := s.fates[f]; !isKnown && f.hasBody() {
		s.fates[f] = returns // for a recursion
		s.fates[f] = f.file.findFate(f)
	}
	return s.fates[f]
}

func (f *function) hasBody() bool {
	declaration, ok := f.node.(*ast.FuncDecl)
	return ok && declaration.Body != nil
}

func (s *fileSurveyor) findFate(f *function) fate {
	untilUnwound := func(at *step) []*step {
		if at.fate == unwinds {
			return nil
		}
		return at.next
	}
	found := halts
	for _, at := range reach([]*step{s.newTracer().traceBody(f.node)}, untilUnwound) {
		if at.isExit() || at.isDeferred && s.mayRecover(at.call) {
			return returns
		}
		if at.fate == unwinds {
			found = unwinds
		}
	}
	return found
}

// recovers reports whether a deferred call's own code turns a panic into a return.
func (s *fileSurveyor) recovers(call *ast.CallExpr) bool {
	if literal, ok := ast.Unparen(call.Fun).(*ast.FuncLit); ok {
		return s.callsRecover(literal)
	}
	name, _ := calledName(call)
	f := s.functionNamed(name)
	return f != nil && f.hasBody() && f.file.callsRecover(f.node)
}

// mayRecover also counts a call whose code isn't known, unless it's the standard library's.
func (s *fileSurveyor) mayRecover(call *ast.CallExpr) bool {
	name, _ := calledName(call)
	switch called := s.info.Uses[name].(type) {
	case *types.Builtin:
		return false
	case *types.Func:
		receiver := called.Signature().Recv()
		isAbstract := receiver != nil && types.IsInterface(receiver.Type())
		return isAbstract || strings.HasPrefix(s.placeOf(called.Pos()), "vendor/") || s.recovers(call)
	}
	_, isLiteral := ast.Unparen(call.Fun).(*ast.FuncLit)
	return !isLiteral || s.recovers(call)
}

func (s *fileSurveyor) callsRecover(function ast.Node) bool {
	for node := range ast.Preorder(function) {
		if name, ok := node.(*ast.Ident); ok && s.info.Uses[name] == types.Universe.Lookup("recover") {
			return true
		}
	}
	return false
}
