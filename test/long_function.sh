#!/bin/sh
# Plans for one function that has 2,000 contexts, each with a deferred call that runs after its cancel.
set -e

mkdir module
printf 'module x.io/m\n\ngo 1.22\n' > module/go.mod
awk 'BEGIN {
  print "package m\nimport \"context\"\nfunc Query() {}"
  print "func Long(ctx context.Context, next func() context.Context, yes bool) {"
  for (n = 0; n < 2000; n++) {
    print "if yes { ctx = next() }; Query()"
    print "{ ctx, cancel := context.WithCancel(ctx); _ = ctx; defer Query(); defer cancel() }"
  }
  print "}"
}' > module/long.go

"$PROGRAM" module -o patches -t m.Query > description 2> warnings
test "$(grep -c 'after it has ended$' warnings)" = 2000
