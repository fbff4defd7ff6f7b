#!/bin/sh
# Follows README.md's steps in a new program, and expects its example to print what it shows.
set -eu
package=$PWD
scratch=$(mktemp -d)
trap 'rm -rf "$scratch"' EXIT

# Prints README.md's block in this language.
block() { sed -n "/^\`\`\`$1\$/,/^\`\`\`\$/p" "$package/README.md" | sed '1d;$d'; }

cd "$scratch"
stet new moderation tool empty
cd moderation
stet add "$package" local/tuner
block stet > src/main.stet
stet run > "$scratch/printed"
block text | diff - "$scratch/printed"
