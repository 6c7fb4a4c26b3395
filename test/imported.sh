#!/bin/sh
# Adds the package to a new program, as a user would, and proves and releases it there. A claim can
# pass in this project and fail in that one, where it keeps the program from being released.
set -eu

package=$PWD
program=$(mktemp -d)
trap 'rm -rf "$program"' EXIT
cd "$program"

readme_block() {
  sed -n "/^\`\`\`$1\$/,/^\`\`\`\$/p" "$package/README.md" | grep -v '^```'
}

mkdir -p src/caller
cp "$package/package.stet" .
readme_block stet > src/main.stet
sed 's|^import linform|import plan/linform|' "$package/tests/caller.stet" > src/caller/main.stet
stet add "$package" plan/linform

# A release only proves the claims that the program relies on, so the rest are asked for too.
stet release
stet prove deps

out/caller
out/main > printed.txt
readme_block text | diff - printed.txt
