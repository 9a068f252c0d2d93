#!/bin/sh
# A program that adds the package as README.md says can be released. That takes a separate project,
# since a release proves the package's guards again for its caller's types, without the claims.
set -eu

package=$PWD
folder=$(mktemp -d)
trap 'rm -rf "$folder"' EXIT

cd "$folder"
stet new app tool empty
cd app
stet add "$package" local/undo_history

# Releases src/main.stet, which has to print what's given.
expect_release_to_print() {
  rm -rf out
  stet release -o out/app
  printed=$(out/app)
  if [ "$printed" != "$1" ]; then
    printf 'the release printed:\n%s\nand not:\n%s\n' "$printed" "$1"
    exit 1
  fi
}

# README.md's first example, unchanged.
awk '/^```$/ { exit } is_inside { print } /^```stet$/ { is_inside = 1 }' "$package/README.md" \
  > src/main.stet
expect_release_to_print 'no dog to erase
cat true
0 false'
