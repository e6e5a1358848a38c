#!/bin/sh
# Runs README.md's example in an empty folder, and compares what it prints with what's shown there.
set -e
package=$PWD
block() { sed -n "/^\`\`\`$1\$/,/^\`\`\`\$/p" "$package/README.md" | sed '1d;$d'; }

work=$(mktemp -d)
trap 'rm -rf "$work"' EXIT
mkdir "$work/regressions"
git ls-files | tar -cf - -T - | tar -xf - -C "$work/regressions"
cd "$work"
block text > expected
block sh > example.sh
sh -e example.sh > printed
tail -n "$(wc -l < expected)" printed | diff expected -
