package survey

import (
	"go/token"
	"maps"
	"slices"
)

// A flow says which functions each spot in a declaration leads back to. A spot is a local variable or
// an expression, named by its position. The order in which facts are added doesn't matter.
type flow struct {
	functions map[token.Pos]map[int]bool
	heirs     map[token.Pos][]token.Pos
}

func newFlow() flow { return flow{map[token.Pos]map[int]bool{}, map[token.Pos][]token.Pos{}} }

func (f flow) give(spot token.Pos, function int) {
	if f.functions[spot][function] {
		return
	}
	if f.functions[spot] == nil {
		f.functions[spot] = map[int]bool{}
	}
	f.functions[spot][function] = true
	for _, heir := range f.heirs[spot] {
		f.give(heir, function)
	}
}

// inherit gives heir all that the spots have, now or later.
func (f flow) inherit(heir token.Pos, spots []token.Pos) {
	for _, spot := range spots {
		f.heirs[spot] = append(f.heirs[spot], heir)
		for function := range f.functions[spot] {
			f.give(heir, function)
		}
	}
}

// at returns what any of the spots has, in order.
func (f flow) at(spots []token.Pos) (found []int) {
	for _, spot := range spots {
		found = slices.AppendSeq(found, maps.Keys(f.functions[spot]))
	}
	slices.Sort(found)
	return slices.Compact(found)
}

// madeFrom returns some spots, and all that inherit from them.
func (f flow) madeFrom(spots []token.Pos) []token.Pos {
	return reach(spots, func(spot token.Pos) []token.Pos { return f.heirs[spot] })
}
