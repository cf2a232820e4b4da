#!/bin/bash
# Has the Linux scripts write, replace and delete the notes on real sticks.
source test/helpers/scratch.sh || exit
library="$work/library" a="$work/stick a" b="$work/stick b"

listing() { (cd "$1" && find . -type f -printf '%s\t%P\n'); }
sums() { (cd "$work" && find library "stick a" "stick b" -type f -exec cksum {} + | sort); }

text=$(printf '%1000s' '')
for path in Go/a Py/Basics/a top.txt; do write "$library/$path" "$text" && write "$a/$path" "$text"; done
write "$library/Py/Web/Flask/a" "$text" && write "$b/Py/Web/Flask/a" "$text"
printf '%s\n\n%s\n\n%s\n' "$(listing "$library")" "$(listing "$a")" "$(listing "$b")" > "$work/input"
at_first=$(sums)

# These take a stick's number, and B's name before and now. With no name, the box is off.
ask() { stet run test/helpers/plan_notes.stet -- "$@" < "$work/input"; }
run_script() {
  ask script "$@" > "$work/update.sh"
  (cd "$library" && sh "$work/update.sh" "$(if [ "$1" = 0 ]; then echo "$a"; else echo "$b"; fi)")
}

run_script 0 "" B
run_script 1 "" B
lines='Go: A\r\nPy: A, B\r\nPy/Basics: A\r\nPy/Web: B\r\n'
cmp "$a/WHERE.txt" <(printf "This is A\r\n$lines")
cmp "$b/WHERE.txt" <(printf "This is B\r\n$lines")
test "$(sums | grep -v 'stick ./WHERE.txt')" = "$at_first"

# With the folders swapped, or on the other stick, a script that has only a note to write stops.
before=$(sums)
if (cd "$b" && sh "$work/update.sh" "$library"); then exit 1; fi
if (cd "$library" && sh "$work/update.sh" "$a"); then exit 1; fi
test "$(sums)" = "$before"

# The first name leaves the note's size as it was. The helper ends what it prints with a line feed.
for name in Z "Iñigo's \$1" '%s \n `x` $(touch oops) "*" ’	📚'; do
  run_script 0 B "$name"
  grep -qxF "Py: A, $name"$'\r' "$a/WHERE.txt"
  cmp "$a/WHERE.txt" <(ask note 0 B "$name" | head -c -1)
done

run_script 0 B ""
test "$(sums)" = "$(grep -v 'stick a/WHERE.txt' <<< "$before")"
run_script 1 B ""
test "$(sums)" = "$at_first"

# A folder that the page never knew of isn't written over.
write "$a/WHERE.txt/theirs" "$text"
if run_script 0 "" B; then exit 1; fi
test "$(ls "$a/WHERE.txt")" = theirs
