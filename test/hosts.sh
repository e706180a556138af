#!/bin/sh
# Builds the library, and runs the Go tests against it. It runs in the package's folder.
set -e

stet build peaks.stet --lib c -o hosts/go/peaks/lib
cd hosts/go
go vet ./...
go test -count=1 -skip 'TestRacks|TestEffort' ./...  # test/racks.sh runs those.
go run ./demo | grep '^After:  0 overloads'
go run ./demo -per-host 1 -at-once 2 | grep '^Waves:  3$'
go run ./demo -fill 0.6 -drain 0,1 | grep -A1 '^Drained: \[0\]$' | grep 'host 1 still holds 1 (1 pinned)'

# README.md's example has to run as it's shown there.
export PEAKS="$PWD/../.."
readme_block() { sed -n '/^```'"$1"'$/,/^```$/p' "$PEAKS/README.md" | grep -v '^```'; }
example=$(mktemp -d)
trap 'rm -rf "$example"' EXIT
cd "$example"
readme_block go > main.go
readme_block sh | sh -e > printed
readme_block text | diff - printed
