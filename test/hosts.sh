#!/bin/sh
# Builds the library, and runs the Go tests against it. It runs in the package's folder.
set -e

stet build peaks.stet --lib c -o hosts/go/peaks/lib
cd hosts/go
go vet ./...
go test -count=1 ./...
go run ./demo | grep '^After:  0 overloads'
go run ./demo -per-host 1 -at-once 2 | grep '^Waves:  3$'
