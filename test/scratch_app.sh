# The other scripts here source this, from the package's top. It has no #! line, so that `stet test`
# doesn't run it by itself.
#
# It moves into a new, empty app that has added the package, and removes that app on exit. $package
# is the package's folder.

package=$PWD
scratch=$(mktemp -d)
trap 'rm -rf "$scratch"' EXIT

stet new "$scratch/app" tool empty
cd "$scratch/app"
stet add "$package" local/calckeys
