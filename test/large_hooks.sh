#!/bin/sh
# Plans for 2,000 test seams in one chain, each with a literal that stays as it is, and then for a table of
# 2,000 commands above them.
set -e
export CGO_ENABLED=0 GOTOOLCHAIN=local

mkdir module
printf 'module x.io/m\n\ngo 1.22\n' > module/go.mod
for file in $(seq 0 19); do
  awk -v file=$file 'BEGIN {
    print "package main"
    for (n = file * 100 + 1; n <= file * 100 + 100; n++) {
      printf "\nvar seam%d = f%d\n\nfunc f%d() {\n", n, n, n
      printf "\tlater := func() { seam%d() }\n\tlater()\n}\n", n - 1
      printf "\nfunc init() {\n\tcommands[%d] = func() { seam2000() }\n}\n", n
    }
  }' > module/f$file.go
done
cat > module/main.go <<END
package main

type Command func()

var seam0 func()

var commands = map[int]Command{0: func() { seam2000() }}

func main() { commands[0]() }
END

"$PROGRAM" module -o patches -t m.seam0 -e m.main --stage-size 500 > description 2> warnings
grep -q '^The plan changes 6,003 signatures' description
test ! -s warnings
for stage in patches/*; do patch -s -p1 -d module < "$stage"; done
(cd module && go vet .)
test "$(grep -l TODO module/*.go)" = module/main.go
