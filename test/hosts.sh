#!/bin/sh
# Builds the library, and runs the Go package's tests against it. The longest are left to
# slow/accuracy.sh.
set -e

stet build --lib c streetmatch.stet -o hosts/go/lib
cd hosts/go
go vet ./...
go test -count=1 -race -short ./...
