#!/bin/sh
# Runs all of the Go package's tests, and prints the figures that README.md gives. Start it in the
# project's top folder.
set -e

stet build --lib c streetmatch.stet -o hosts/go/lib
cd hosts/go
go test -count=1 -race -v .
