#!/bin/sh
# Adds the package to a new project, and releases and runs README.md's example there, as a user would.
set -e
package=$PWD
work=$(mktemp -d)
trap 'rm -rf "$work"' EXIT

# Prints README.md's code block in this language.
block() { sed -n "/^\`\`\`$1\$/,/^\`\`\`\$/p" "$package/README.md" | sed '1d;$d'; }

cd "$work"
stet new app tool empty
cd app
stet add "$package" rides/pairing
block stet >src/main.stet
stet release
out/main >printed
block text | diff - printed

# A program with no claims shouldn't have to prove the search again, which takes minutes. It would
# if a function with a `proved require` were `pub` and not `internal`.
if [ -e proofs/found ]; then
  echo "the release had to search for the package's proofs"
  exit 1
fi
