#!/bin/sh
# Tries the Go tests' drawn fleets at many sizes, where the gate tries one. Run it from the top.
exec test/racks.sh -all-sizes
