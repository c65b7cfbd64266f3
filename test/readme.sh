#!/bin/sh
# Does what README.md tells a user to: adds the package to a new project, and ships the example.
set -eu

package=$PWD
work=$(mktemp -d)
trap 'rm -rf "$work"' EXIT

# Prints what README.md has in its code block for a language.
block() { sed -n "/^\`\`\`$1\$/,/^\`\`\`\$/p" "$package/README.md" | sed '1d;$d'; }

stet new "$work/app" tool empty
cd "$work/app"
stet add "$package" local/slots
block stet > src/main.stet
stet release

out/main > "$work/printed"
block text | diff - "$work/printed"
