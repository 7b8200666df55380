#!/bin/sh
# README.md's example has to print what's shown there.
set -eu
mkdir -p tmp
folder=$(mktemp -d tmp/readme.XXXXXX)
trap 'rm -rf "$folder"' EXIT

# Prints the lines of README.md's block in the given language.
block() {
  awk -v start='```'"$1" '$0 == "```" { inside = 0 } inside; $0 == start { inside = 1 }' README.md
}

# Inside its own folder, the package has no scope.
block stet | sed 's|^import county/|import |' > "$folder/main.stet"
stet run "$folder/main.stet" > "$folder/printed"
block text | diff - "$folder/printed"
