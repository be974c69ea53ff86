#!/bin/sh
# Applies the example's patches one at a time, with the real Go tools as the judge.
set -e
example=$(dirname "$0")/../examples/shop
export CGO_ENABLED=0 GOTOOLCHAIN=local

plan() {
  "$PROGRAM" "$1" --out "$2" --target store.query --entry shop.main --entry-tests --stage-size 1
}

cp -R "$example" shop
plan shop patches > description
diff -r "$example" shop
test "$(ls patches | wc -l)" -eq 3
test "$(cd shop && go run . | tail -n 1)" = 'abandoned request: 1 category'

for stage in patches/*; do
  patch -s -p1 -d shop < "$stage"
  (cd shop && go vet ./... && test -z "$(gofmt -l .)")
  test -d halfway || cp -R shop halfway
done

(cd shop && go test ./... > /dev/null)
test "$(cd shop && go run .)" = 'at startup: 1 category
abandoned request: context canceled'
test "$(cd shop && grep -c TODO main.go catalog/*.go store/*.go)" = 'main.go:1
catalog/catalog.go:0
catalog/catalog_test.go:1
store/store.go:0'

# A new plan that starts halfway ends in the same place, and one that starts there has nothing to do.
GOROOT=$(go env GOROOT) plan halfway rest > /dev/null
for stage in rest/*; do patch -s -p1 -d halfway < "$stage"; done
diff -r shop halfway
plan shop nothing | grep -q '^Nothing has to change'
