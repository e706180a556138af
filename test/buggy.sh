#!/bin/sh
# Links the Go package with a library that panics, to see what a bug would cost a caller.
set -e

# test/hosts.sh builds the real library into hosts/go at the same time, so this works on a copy.
copy=$(mktemp -d)
trap 'rm -rf "$copy"' EXIT
mkdir "$copy/peaks" "$copy/sample"
cp hosts/go/go.mod "$copy"
cp hosts/go/peaks/*.go hosts/go/peaks/*.c "$copy/peaks"
cp hosts/go/sample/*.go "$copy/sample"

stet build hosts/buggy.stet --lib c --name peaks -o "$copy/peaks/lib"
cd "$copy"
go test -count=1 -tags buggy -run TestABugChangesNothing -v ./peaks > log || { cat log; exit 1; }
grep -e '--- PASS: TestABugChangesNothing' log
