#!/bin/sh
# Follows README.md's steps for its live call, and checks that it prints what README.md says.
set -eu

package=$PWD
work=$(mktemp -d)
trap 'rm -rf "$work"' EXIT

# Prints README.md's fenced block in a language.
block() { sed -n "/^\`\`\`$1\$/,/^\`\`\`\$/p" "$package/README.md" | sed '1d;$d'; }

cd "$work"
stet new call tool empty
cd call
stet add "$package" family/spreader
block stet > src/main.stet
stet run > ../printed
block text | diff - ../printed
