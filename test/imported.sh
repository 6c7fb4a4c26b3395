#!/bin/sh
# Adds the package to a new program, as a user would, and proves and releases it there. A claim can
# pass in this project and fail in that one, where it keeps the program from being released.
set -eu

package=$PWD
program=$(mktemp -d)
trap 'rm -rf "$program"' EXIT
cd "$program"

# Prints the README's block that has this language and this number.
readme_block() {
  awk -v language="$1" -v wanted="$2" '
    /^```/ { inside = $0 == "```" language && ++seen == wanted; next }
    inside
  ' "$package/README.md"
}

mkdir -p src/caller src/periods src/solver_text
cp "$package/package.stet" .
readme_block stet 1 > src/main.stet
readme_block stet 2 > src/periods/main.stet
readme_block stet 3 > src/solver_text/main.stet
sed 's|^import linform|import plan/linform|' "$package/tests/caller.stet" > src/caller/main.stet
stet add "$package" plan/linform

# A release only proves the claims that the program relies on, so the rest are asked for too.
stet release
stet prove deps

out/caller
out/main > printed.txt
readme_block text 1 | diff - printed.txt
out/periods > printed.txt
readme_block text 2 | diff - printed.txt
out/solver_text > printed.txt
readme_block text 3 | diff - printed.txt
