#!/bin/sh
# Adds the package to a new project as README.md says, and releases several programs there. The
# package's own proofs don't show that this works: an importer has to find them again, and which it
# needs depends on the calls that it makes.
#
# Run this from the package's folder, after any change to its code or its proofs.
set -e
package=$PWD
outside=$(mktemp -d)
trap 'rm -rf "$outside"' EXIT

# Releases and runs the program on standard input, in a project with this name.
release() (
  sed 's|^import birch|import local/birch|' > "$outside/$1.stet"
  stet new "$outside/$1" tool empty
  cd "$outside/$1"
  stet add "$package" local/birch
  mv "../$1.stet" src/main.stet
  stet check --fix
  stet release
  out/main > printed
)

# Prints README.md's first block in this language.
block() {
  awk -v start="\`\`\`$1" '$0 == start { inside = 1; next } inside && /^```/ { exit } inside' README.md
}

block stet | release example
block text | diff - "$outside/example/printed"

release palette < demo/palette.stet
release monitor < demo/monitor.stet
release every_call < slow/every_call.stet
