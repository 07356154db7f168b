#!/bin/sh
# Adds the package to a new project as README.md says, and releases a program there. The package's
# own proofs don't show that this works, since an importer has to find them all again.
#
# With no argument, the program is README.md's first example. slow/release.sh passes others.
set -e
package=$PWD
outside=$(mktemp -d)
trap 'rm -rf "$outside"' EXIT

stet new "$outside/user" tool empty
cd "$outside/user"
rm -rf src/* test
stet add "$package" local/birch

if [ $# = 0 ]; then
  awk '/^```stet/ { inside = 1; next } /^```/ { exit } inside' "$package/README.md"
else
  sed 's|^import birch|import local/birch|' "$package/$1"
fi > src/main.stet

stet check --fix
stet release
out/main > printed

if [ $# = 0 ]; then
  printf '2 near [245, 0, 0], radius 5\n1 near [0, 0, 200], radius 0\n' | diff - printed
fi
