#!/bin/sh
# Usage: go_test.sh LIBRARY.stet [ARGUMENTS FOR go test]
# Builds a library, and runs the Go package's tests against it. Scripts run side by side, and
# test/hosts.sh builds into hosts/go, so this works on a copy.
set -e

library=$1
shift

copy=$(mktemp -d)
trap 'rm -rf "$copy"' EXIT
mkdir "$copy/peaks" "$copy/sample"
cp hosts/go/go.mod "$copy"
cp hosts/go/peaks/*.go hosts/go/peaks/*.c "$copy/peaks"
cp hosts/go/sample/*.go "$copy/sample"

stet build "$library" --lib c --name peaks -o "$copy/peaks/lib"
cd "$copy"
go test -count=1 ./peaks "$@"
