package catalog_test

import (
	"testing"

	"example.com/shop/catalog"
	"example.com/shop/store"
)

func TestSize(t *testing.T) {
	size, err := catalog.Size(store.Memory{"all": {"hats", "shoes"}}, "all")
	if size != 3 || err != nil {
		t.Fatal(size, err)
	}
}
