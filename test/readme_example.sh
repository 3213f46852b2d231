#!/bin/sh
# Runs the example in README.md, and compares what it prints with the text that's shown there.
set -eu

mkdir -p tmp
folder=$(mktemp -d tmp/readme_XXXXXX)
trap 'rm -rf "$folder"' EXIT

# Prints the lines of README.md's block in the language $1.
block() {
  sed -n "/^\`\`\`$1\$/,/^\`\`\`\$/p" README.md | sed '1d;$d'
}

# Inside its own folder, the package is imported without the scope that a user adds it under.
block stet | sed 's|^import parts/|import |' > "$folder/main.stet"
stet run "$folder/main.stet" > "$folder/output"
block text | diff - "$folder/output"
