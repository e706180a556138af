#!/bin/sh
# Runs the Go tests of large fleets whose best plan is known, and passes its arguments on to them.
set -e

# test/hosts.sh builds into hosts/go at the same time, so this works on a copy.
copy=$(mktemp -d)
trap 'rm -rf "$copy"' EXIT
mkdir "$copy/peaks" "$copy/sample"
cp hosts/go/go.mod "$copy"
cp hosts/go/peaks/*.go hosts/go/peaks/*.c "$copy/peaks"
cp hosts/go/sample/*.go "$copy/sample"

stet build peaks.stet --lib c -o "$copy/peaks/lib"
cd "$copy"
go test -count=1 -run 'TestRacks|TestEffort' ./peaks "$@"
