#!/bin/sh
# Asks for an order that Go's int can't hold, which takes over four million houses and about 4 GB.
# Run it in the package's folder.
set -eu

. hosts/scratch.sh
go test -tags slow -count=1 -run TooLarge ./roofs
