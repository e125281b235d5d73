#!/bin/sh
# Builds the library, and runs the Go package's tests against it. The longest are left to
# slow/accuracy.sh.
set -e

stet build --lib c streetmatch.stet -o hosts/go/lib
cd hosts/go
go vet ./...

# The board's timed tests have just one goroutine, and the race detector would make them much slower.
timed='TestACitysDay|TestCallsDoNotSlow'
go test -count=1 -race -short -skip "$timed" ./...
go test -count=1 -run "$timed" .
