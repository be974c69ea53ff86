package survey

import (
	"go/token"
	"maps"
	"slices"
)

// A flow says which functions each spot in a declaration leads back to. A spot is a local variable or
// an expression, named by its position. The order in which facts are added doesn't matter.
// F is how it names a function.
type flow[F comparable] struct {
	functions map[token.Pos]map[F]bool
	heirs     map[token.Pos][]token.Pos
	compare   func(a, b F) int
}

func newFlow[F comparable](compare func(a, b F) int) flow[F] {
	return flow[F]{map[token.Pos]map[F]bool{}, map[token.Pos][]token.Pos{}, compare}
}

func (f flow[F]) give(spot token.Pos, function F) {
	if f.functions[spot][function] {
		return
	}
	if f.functions[spot] == nil {
		f.functions[spot] = map[F]bool{}
	}
	f.functions[spot][function] = true
	for _, heir := range f.heirs[spot] {
		f.give(heir, function)
	}
}

// inherit gives heir all that the spots have, now or later.
func (f flow[F]) inherit(heir token.Pos, spots []token.Pos) {
	for _, spot := range spots {
		f.heirs[spot] = append(f.heirs[spot], heir)
		for function := range f.functions[spot] {
			f.give(heir, function)
		}
	}
}

// at returns what any of the spots has, in order.
func (f flow[F]) at(spots []token.Pos) (found []F) {
	for _, spot := range spots {
		found = slices.AppendSeq(found, maps.Keys(f.functions[spot]))
	}
	slices.SortFunc(found, f.compare)
	return slices.CompactFunc(found, func(a, b F) bool { return f.compare(a, b) == 0 })
}

// madeFrom returns some spots, and all that inherit from them.
func (f flow[F]) madeFrom(spots []token.Pos) []token.Pos {
	return reach(spots, func(spot token.Pos) []token.Pos { return f.heirs[spot] })
}
