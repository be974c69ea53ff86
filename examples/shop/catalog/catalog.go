// Package catalog answers questions about the tree of categories.
package catalog

import "example.com/shop/store"

// Size counts a category and all those below it.
func Size(s store.Store, category string) (int, error) {
	children, err := s.Children(category)
	if err != nil {
		return 0, err
	}
	below, err := total(s, children)
	return 1 + below, err
}

func total(s store.Store, categories []string) (int, error) {
	sum := 0
	for _, category := range categories {
		size, err := Size(s, category)
		if err != nil {
			return 0, err
		}
		sum += size
	}
	return sum, nil
}
