#!/bin/sh
# A program that adds the package as README.md says can be released. That takes a separate project,
# since a release proves the package's guards again for its caller's types.
set -eu

package=$PWD
folder=$(mktemp -d)
trap 'rm -rf "$folder"' EXIT

cd "$folder"
stet new app tool empty
cd app
stet add "$package" local/undo_history

# Releases src/main.stet, which has to print what's given.
expect_release_to_print() {
  rm -rf out
  stet release -o out/app
  printed=$(out/app)
  if [ "$printed" != "$1" ]; then
    printf 'the release printed:\n%s\nand not:\n%s\n' "$printed" "$1"
    exit 1
  fi
}

# README.md's first example, unchanged.
awk '/^```$/ { exit } is_inside { print } /^```stet$/ { is_inside = 1 }' "$package/README.md" \
  > src/main.stet
expect_release_to_print 'no dog to erase
cat true
0 false'

# A release only proves the code that it reaches, so this program has to make every call there is.
caller=$package/tests/every_call.stet
calls=$(sed -nE 's/^pub fn (History|Group)\.([a-z_]+).*/\2/p' "$package/undo_history.stet")
for call in $calls; do
  if ! grep -q "\.$call(" "$caller"; then
    echo "every_call.stet doesn't call $call"
    exit 1
  fi
done

# Whether a claim can be proved again depends on the caller's types and target, so no guard may
# need one. This line would also list those that did.
report=$(cd "$package" && stet check "$caller" -v 2>&1)
if ! echo "$report" | grep -Eq '^Guards +[0-9]+ proved, 0 remain; [0-9]+ panics on purpose$'; then
  echo "$report"
  echo "each guard has to be proved without claims"
  exit 1
fi

sed 's|^import undo_history|import local/undo_history|' "$caller" > src/main.stet
stet build
built=$(tmp/main)
expect_release_to_print "$built"
