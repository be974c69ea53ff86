#!/bin/sh
# Both git and patch can apply changes to files with odd names, endings and first bytes.
set -e
export CGO_ENABLED=0 GOTOOLCHAIN=local

mkdir module
printf 'module x.io/m\r\n' > module/go.mod
printf '\357\273\277package m\r\n\r\n// caf\303\251\r\nfunc slow(\r\n\tn int,\r\n) {}\r\n' > 'module/from windows.go'
printf 'package m\n\n//line other.y:100\nfunc top() { slow(1) }' > module/café.go
cp -R module for_git

"$PROGRAM" module -o patches -t m.slow --stage-size 1 | grep -q 'm.top (café.go:4)'
git init -q for_git
for stage in patches/*; do
  patch -s -p1 --binary -d module < "$stage"
  git -C for_git -c core.autocrlf=false apply --whitespace=nowarn "../$stage"
  (cd module && go vet .)
done

diff -r -x .git module for_git
printf '\357\273\277package m\r\n\r\nimport "context"\r\n\r\n// caf\303\251\r\nfunc slow(\r\n\tctx context.Context,\r\n\tn int,\r\n) {}\r\n' |
  cmp - 'module/from windows.go'

# A patch can't change a file by way of a link.
ln -s café.go module/link.go
status=0
"$PROGRAM" module -o more -t m.slow 2> errors || status=$?
test $status -eq 2
grep -q "link.go isn't an ordinary file" errors
