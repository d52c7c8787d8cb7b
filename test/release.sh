#!/bin/sh
# Releases programs that say `must not panic` from a new project, as a user of the package would.
# The package's claims are proved again there, and less is taken for granted than here.
set -eu

package=$PWD
project=$(mktemp -d)
trap 'rm -rf "$project"' EXIT

cd "$project"
stet new . tool empty > /dev/null
stet add "$package" factory/blockform > /dev/null

release() {
  cat > src/main.stet
  stet release
  out/main
}

# This is the owner's case 8.
release << 'END'
must not panic

import factory/blockform { Field, Form, Record, Session }

fn main() {
  var host = Session.new(Form.new([Field { name: "count", row: 1, column: 8, width: 4 }]))
  Console.print("{host.show(Record()).size}")
}
END
