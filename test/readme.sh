#!/bin/sh
# Does what README.md tells a user to: adds the package to a new project, and ships the example.
. test/support/project.sh

# Prints what README.md has in its code block for a language.
block() { sed -n "/^\`\`\`$1\$/,/^\`\`\`\$/p" "$package/README.md" | sed '1d;$d'; }

block stet > src/main.stet
stet release

out/main > "$work/printed"
block text | diff - "$work/printed"
