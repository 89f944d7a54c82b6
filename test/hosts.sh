#!/bin/sh
# Builds the library for Go, and runs the Go tests. It runs in the package's folder.
set -eu

project=$PWD
checksums() { (cd "$project" && find hosts -type f -exec cksum {} + | sort); }
before=$(checksums)

. hosts/scratch.sh
go vet ./...
go test -race -count=1 ./...

# The largest island that README.md mentions, through the built planner, with the longest forecast.
year=$(go run ./planner -houses 100000 -weeks 52 -order 520)
test "$(echo "$year" | grep -c '^Week ')" = 52
echo "$year" | grep -q '^Week 1: 22 mm of rain, 100000 displaced'
test "$(echo "$year" | grep -A 9 '^Order for week 573:$' | grep -c ': buy ')" = 7
test "$(go run ./planner -houses 100000 -weeks 52 -keep-builders | grep -c '^Week ')" = 52

# README.md's program and the package's examples, in a module of the user's own that vendors its
# dependencies. Go copies only the files that it knows a package needs, so this fails if the build
# reads any other.
shown() { sed -n "/^\`\`\`$1\$/,/^\`\`\`\$/p" "$project/README.md" | sed '1d;$d'; }
user=$scratch/user
mkdir -p "$user/examples"
shown go.mod | sed 's|=> .*|=> ../go|' > "$user/go.mod"
shown go > "$user/main.go"
cp roofs/example_test.go "$user/examples"
(cd "$user" && go mod vendor && go test -mod=vendor -count=1 ./examples)
printed=$(cd "$user" && go run -mod=vendor .)
test "$printed" = "$(shown text)"

# The planner builds whatever punctuation its folder's name has.
odd="$scratch/Ann's roofs (2) [a] {b} <c> & #d; \$e, é!?*|"
cp -R . "$odd"
(cd "$odd" && go run ./planner) | grep -q '^Week 30: '

# All that has left the project's Go code as it was, with or without a released library.
test "$(checksums)" = "$before"
