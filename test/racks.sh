#!/bin/sh
# Runs the Go tests of large fleets whose best plan is known, and passes its arguments on to them.
exec hosts/go_test.sh peaks.stet -run 'TestRacks|TestEffort' "$@"
