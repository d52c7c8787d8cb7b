#!/bin/sh
# Runs each program in README.md, and compares what it prints with the text that follows it there.
# They're built inside a copy of the package, since `stet add` would prove it all again. So their
# imports lose the scope that a user gives it.
set -eu

package=$PWD
project=$(mktemp -d)
trap 'rm -rf "$project"' EXIT

cd "$project"
cp -R "$package/package.stet" "$package/blockform.stet" "$package/core" .
mkdir example

# Prints the README's block that has this language and this number, counted from 1.
block() {
  awk -v fence="\`\`\`$1" -v wanted="$2" '
    $0 == "```" { is_inside = 0 }
    is_inside { print }
    $0 == fence && ++count == wanted { is_inside = 1 }
  ' "$package/README.md"
}

programs=$(grep -c '^```stet$' "$package/README.md")
for number in $(seq "$programs"); do
  block stet "$number" | sed 's|^import factory/|import |' > example/main.stet
  stet build example/main.stet --dev -o program > /dev/null
  ./program > printed
  block text "$number" | diff - printed
done
