#!/bin/sh
# Runs each program in README.md from a new project, and compares what it prints with the text
# that follows it there.
set -eu

package=$PWD
project=$(mktemp -d)
trap 'rm -rf "$project"' EXIT

cd "$project"
stet new . tool empty > /dev/null
stet add "$package" factory/blockform > /dev/null

# Prints the README's block that has this language and this number, counted from 1.
block() {
  awk -v fence="\`\`\`$1" -v wanted="$2" '
    $0 == "```" { is_inside = 0 }
    is_inside { print }
    $0 == fence && ++count == wanted { is_inside = 1 }
  ' "$package/README.md"
}

programs=$(grep -c '^```stet$' "$package/README.md")
for number in $(seq "$programs"); do
  block stet "$number" > src/main.stet
  stet run src/main.stet > printed
  block text "$number" | diff - printed
done
