#!/bin/sh
# Runs each program in README.md as a new user would, and compares what it prints with the text that
# follows it.
set -e
package=$(pwd)
caller=$(mktemp -d)
trap 'rm -rf "$caller"' EXIT
cd "$caller"
stet new . tool empty > /dev/null
stet add "$package" me/evenbeats

# Prints README.md's nth block in this language.
block() {
  awk -v fence='```'"$1" -v wanted="$2" '
    $0 == "```" { inside = 0 }
    inside { print }
    $0 == fence && ++seen == wanted { inside = 1 }
  ' "$package/README.md"
}

for number in $(seq "$(grep -c '^```stet$' "$package/README.md")"); do
  block stet "$number" > src/main.stet
  stet run > printed
  block text "$number" | diff - printed
done
