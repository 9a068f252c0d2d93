#!/bin/sh
# A program that adds the package as README.md says can be released. That takes a separate project,
# since a release proves the package's guards again for its caller's types.
set -eu

package=$PWD
folder=$(mktemp -d)
trap 'rm -rf "$folder"' EXIT

cd "$folder"
stet new app tool empty
cd app
stet add "$package" local/undo_history

stop() {
  printf '%s\n' "$@"
  exit 1
}

# Releases src/main.stet, which has to print what's given. Whether the package's claims can be
# proved again depends on the caller's types and functions, so the release mustn't need any.
expect_release_to_print() {
  rm -rf out
  report=$(stet release -v -o out/app 2>&1) || stop "$report"
  echo "$report" | grep -Eq '^claims: [0-9]+, not proved here' ||
    stop "$report" "the release had to prove the package's claims"

  printed=$(out/app)
  [ "$printed" = "$1" ] || stop "the release printed:" "$printed" "and not:" "$1"
}

# Prints the first block in README.md that's marked as this language.
readme_block() {
  awk -v fence='```'"$1" 'is_inside && /^```$/ { exit } is_inside; $0 == fence { is_inside = 1 }' \
    "$package/README.md"
}

# README.md's example, unchanged, has to print what README.md says that it does.
readme_block stet > src/main.stet
expect_release_to_print "$(readme_block text)"

# A release only proves the code that it reaches, so this program has to make every call there is.
caller=$package/fixtures/every_call.stet
calls=$(sed -nE 's/^pub fn (History|Group)\.([a-z_]+).*/\2/p' "$package"/*.stet)
for call in $calls; do
  grep -q "\.$call(" "$caller" || stop "every_call.stet doesn't call $call"
done

sed 's|^import undo_history|import local/undo_history|' "$caller" > src/main.stet
stet build
built=$(tmp/main)
expect_release_to_print "$built"

# Nor may a guard need a claim with other rules, such as proved.stet's, which stand for anyone's.
# This line would also list those that did.
cd "$package"
for program in "$caller" proved.stet; do
  report=$(stet check "$program" -v 2>&1) || stop "$report"
  echo "$report" | grep -Eq '^Guards +[0-9]+ proved, [0-9]+ remain; [0-9]+ panics on purpose$' ||
    stop "$report" "each guard has to be proved without claims"
done
