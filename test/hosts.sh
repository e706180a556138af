#!/bin/sh
# Builds the library, and runs the Go tests against it. It runs in the package's folder.
set -e

stet build peaks.stet --lib c -o hosts/go/peaks/lib
cd hosts/go
go vet ./...
go test -count=1 -skip 'TestRacks|TestEffort' ./...  # test/racks.sh runs those.
go run ./demo | grep '^After:  0 overloads'
go run ./demo -per-host 1 -at-once 2 | grep '^Waves:  3$'
go run ./demo -fill 0.6 -drain 0,1 | grep -A1 '^Drained: \[0\]$' | grep 'host 1 still holds 1 (1 pinned)'
