#!/bin/sh
# Builds the library for Go, and runs the Go tests. It runs in the package's folder.
set -eu

stet build --lib c roofs.stet -o hosts/go/roofs/lib
cd hosts/go
go vet ./...
go test -race -count=1 ./...

# The largest island that README.md mentions, through the built planner.
year=$(go run ./planner -houses 100000 -weeks 52)
test "$(echo "$year" | grep -c '^Week ')" = 52
echo "$year" | grep -q '^Week 1: 22 mm of rain, 100000 displaced'
