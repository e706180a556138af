#!/bin/sh
# Tries the Go tests' drawn fleets at many sizes, where the gate tries one. Run it from the top.
set -e

stet build peaks.stet --lib c -o hosts/go/peaks/lib
cd hosts/go
go test -count=1 -run TestStamina ./peaks -all-sizes
