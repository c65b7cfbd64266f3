# Starts another project that imports the package, and changes to its folder. A script finds the
# package in $package, and can keep files of its own in $work.
set -eu

package=$PWD
work=$(mktemp -d)
trap 'rm -rf "$work"' EXIT

stet new "$work/app" tool empty
cd "$work/app"
stet add "$package" local/slots
