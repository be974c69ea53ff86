package survey

import (
	"go/ast"
	"go/types"

	"ctxplan/go/load"
)

// findAssertedTies matches the interfaces that are asked about at run time, where one side is outside
// the module and is never named in it. No type check would notice if such a match were lost.
func (s *surveyor) findAssertedTies(module *load.Module, packages []*load.Package, inPlay shapes) {
	declared := shapes{}
	for _, p := range withDependencies(packages) {
		for _, asked := range module.AskedBy(p) {
			wanted := shapeOf(asked)
			s.tieAll(wanted, inPlay.implementing(wanted)...)
		}
		for _, name := range p.Scope().Names() {
			if named, ok := p.Scope().Lookup(name).(*types.TypeName); ok && !types.IsInterface(named.Type()) {
				declared.add(shapeOf(named.Type()))
			}
		}
	}

	// A value of an interface that has methods, such as net.Conn, may have any type that implements it.
	isSeen := map[[2]types.Type]bool{}
	for _, p := range packages {
		for _, file := range p.Files {
			load.EachAssertion(file.Syntax, func(value, asked ast.Expr) {
				pair := [2]types.Type{p.Info.TypeOf(value), p.Info.TypeOf(asked)}
				if isSeen[pair] || !types.IsInterface(pair[1]) {
					return
				}
				isSeen[pair] = true
				known, wanted := shapeOf(pair[0]), shapeOf(pair[1])
				for _, candidate := range declared.implementing(wanted) {
					if len(known.methods) > 0 && candidate.mayImplement(known) {
						s.tieAll(wanted, candidate)
					}
				}
			})
		}
	}
}
