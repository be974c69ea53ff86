#!/bin/sh
# Plans for 10,000 functions in one chain of calls, through 100 packages that each have an interface.
set -e
export CGO_ENABLED=0 GOTOOLCHAIN=local

mkdir module
printf 'module x.io/m\n\ngo 1.22\n' > module/go.mod
for p in $(seq 0 99); do
  mkdir module/p$p
  awk -v p=$p 'BEGIN {
    printf "package p%d\n\n", p
    if (p > 0) printf "import below \"x.io/m/p%d\"\n\n", p - 1
    printf "type I interface{ M%d(int) int }\n\ntype T struct{}\n\n", p
    printf "func (T) M%d(n int) int {\n\treturn %s\n}\n\n", p, (p > 0 ? "below.F99(n)" : "n")
    printf "func F2(n int) int {\n\treturn I(T{}).M%d(n)\n}\n", p
    for (f = 3; f < 100; f++) printf "\nfunc F%d(n int) int {\n\treturn F%d(n + 1)\n}\n", f, f - 1
  }' > module/p$p/p.go
done
printf 'package main\n\nimport "x.io/m/p99"\n\nfunc main() { p99.F99(0) }\n' > module/main.go

"$PROGRAM" module -o patches -t p0.T.M0 -e m.main --stage-size "${STAGE_SIZE:-50}" > description
grep -q '^The plan changes 10,000 signatures' description
for stage in patches/*; do patch -s -p1 -d module < "$stage"; done
(cd module && go build ./...)
test "$(grep -l TODO module/*.go module/*/*.go)" = module/main.go
