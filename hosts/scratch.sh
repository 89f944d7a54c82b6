# A test script sources this in the package's folder. It builds the current source into a copy of
# hosts/go and moves there, so that an unproved build never replaces a released library. The copy is
# in $scratch, which is removed when the script ends.

scratch=$(mktemp -d)
trap 'rm -rf "$scratch"' EXIT
cp -R hosts/go/. "$scratch/go"
rm -rf "$scratch/go/roofs/lib"
stet build --lib c roofs.stet -o "$scratch/go/roofs/lib"
cd "$scratch/go"
