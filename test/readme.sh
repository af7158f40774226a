#!/bin/sh
# Runs README.md's two programs in a new project, and compares their first lines with those it shows.
set -eu

package=$PWD
project=$(mktemp -d)
trap 'rm -rf "$project"' EXIT

# Prints the README's block of this language and number.
block() {
  awk -v fence="\`\`\`$1" -v wanted="$2" '
    /^```/ { inside = ($0 == fence && ++count == wanted); next }
    inside
  ' "$package/README.md"
}

cd "$project"
stet new . tool empty
stet add "$package" local/lifetimes
for number in 1 2; do
  block stet "$number" > src/main.stet
  block text "$number" > shown.txt
  test -s shown.txt
  stet run > printed.txt
  head -n "$(wc -l < shown.txt)" printed.txt | diff shown.txt -
done
