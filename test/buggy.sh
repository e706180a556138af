#!/bin/sh
# Links the Go package with a library that panics, to see what a bug would cost a caller.
set -e

name=TestABugChangesNothing
log=$(hosts/go_test.sh hosts/buggy.stet -tags buggy -run $name -v) || { echo "$log"; exit 1; }

# go test also passes if it finds no such test.
echo "$log" | grep -e "--- PASS: $name"
