#!/bin/sh
# A group's body has no way to change the state behind undo's back: each of these bodies has to be
# refused when it's compiled, and for the reason that's given.
set -eu

mkdir -p tmp
program=tmp/misuse.stet
trap 'rm -f $program' EXIT

# Checks a program in which `mine` and `other` each have a group open, as `g` and `o`.
check_body() {
  cat > $program <<END
import undo_history { Group, History, Rules }

fn write(edit text: Text, added: Text) { text.add(added) }
fn erase(edit text: Text, added: Text) { text.truncate(text.size - added.size) }

pub fn exchange(edit a: Group<Text, Text>, edit b: Group<Text, Text>) { swap(edit a, edit b) }

fn main() {
  rules = Rules<Text, Text> { apply: write, reverse: erase }
  var mine = History<Text, Text>.new("mine", rules), other = History<Text, Text>.new("OTHER", rules)
  mine.group((edit g) => other.group((edit o) => { g.perform("1"); o.perform("2"); $1 }))
}
END
  stet check $program 2>&1
}

expect_refusal() {
  if report=$(check_body "$2"); then
    echo "this was accepted: $2"
    exit 1
  fi

  case $report in
    *"error: $1:"*) ;;
    *) echo "expected $1 for: $2"; echo "$report"; exit 1 ;;
  esac
}

# The program is sound apart from the misuse.
check_body 'g.perform(o.state())'

expect_refusal unmet-trait 'g = copy o'
expect_refusal unmet-trait 'earlier = copy g; g.perform("3"); g = earlier'
expect_refusal borrow-escapes 'swap(edit g, edit o)'
expect_refusal borrow-escapes 'exchange(edit g, edit o)'
expect_refusal borrow-escapes 'g.group((edit inner) => swap(edit inner, edit o))'
expect_refusal private-field 'g.current = "OTHER"'
expect_refusal private-field 'g.commands.clear()'
expect_refusal edit-overlap 'mine.undo()'

# Nor can it begin or end a gesture.
for call in begin_gesture commit_gesture cancel_gesture; do
  expect_refusal edit-overlap "mine.$call()"
  expect_refusal unknown-member "g.$call()"
done

# Nor can it change the limit, which would drop steps even if the group then failed.
expect_refusal edit-overlap 'mine.set_limit(1)'
expect_refusal unknown-member 'g.set_limit(1)'
