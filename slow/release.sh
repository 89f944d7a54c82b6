#!/bin/sh
# Follows README.md in a second download of the project, and then runs its tests and the other slow
# scripts, which have to leave the release alone. Run it in the package's folder.
set -eu

downloads=$(mktemp -d)
trap 'rm -rf "$downloads"' EXIT
cp -R . "$downloads/roofs (2)"
cd "$downloads/roofs (2)"

stet release roofs.stet --lib c -o hosts/go/roofs/lib
checksums() { find hosts -type f -exec cksum {} + | sort; }
released=$(checksums)
(cd hosts/go && go run ./planner) | grep '^Week 30: '

stet test --scripts
for script in slow/*; do
  test "$script" = slow/release.sh || "$script"
done
test "$(checksums)" = "$released"
