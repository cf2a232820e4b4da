#!/bin/bash
# Gives the Linux script the two folders swapped, or another stick's, and sees when it asks.
set -euo pipefail
work=$(mktemp -d)
trap 'rm -rf "$work"' EXIT
library="$work/my library" stick="$work/the stick" other="$work/another stick"
name="Yoel's \$(x)"

write() { mkdir -p "$(dirname "$1")" && printf '%s' "$2" > "$1"; }
start_over() { rm -rf "$library" "$stick" "$other" && mkdir "$library" "$stick" "$other"; }
contents() { (cd "$work" && grep -r '' "my library" "the stick" "another stick" | sort || true); }

# Takes what the stick holds, what it's to hold and the library, and then the first two for any
# other stick. Each is written as "1 a, 2 b".
write_script() {
  printf '%s\n\n' "$@" | sed 's/, /\n/g' | head -c -2 |
    stet run test/helpers/write_script.stet -- "$name" > "$work/update.sh"
}

# Runs the script in one folder on another, with this as its input.
run() { (cd "$1" && printf '%b' "${3:-}" | sh "$work/update.sh" "$2" &> "$work/said"); }
said() { grep -qF -- "$1" "$work/said"; }
fail() { echo "$1, at line ${BASH_LINENO[-2]}. It said:" && cat "$work/said" && exit 1; }

stops() {
  before=$(contents)
  if run "$@"; then fail "It went on"; fi
  [ "$(contents)" = "$before" ] || fail "It changed something"
}

asks() {
  stops "$@"
  said "Type yes" && said "$name" && said "only read: $1" && said "would be changed: $2" ||
    fail "It didn't ask, or didn't say of what"
}

goes_on() { run "$@" && ! said "Type yes" || fail "It didn't just go on"; }

# The stick has every listed path: a.txt has changed, and b.txt is now skipped.
old_edition() {
  start_over
  write "$library/a.txt" newer && write "$library/b.txt" original
  write "$stick/a.txt" old && write "$stick/b.txt" original
}

old_edition
write_script "3 a.txt, 8 b.txt" "5 a.txt" "5 a.txt, 8 b.txt"
for answer in "" "no\n" "\n" "y\n" "YES\n" " yes\n" "yes please\n" "no\nyes\n"; do
  asks "$stick" "$library" "$answer"
done

said "can't show which" || fail "It didn't give the doubt"
answer=yes asks "$library" "$stick"
run "$library" "$stick" "yes\n"
test "$(ls "$stick") $(cat "$stick/a.txt")" = "a.txt newer"

# A new file shows which is the library, but only until it has been copied.
old_edition
write "$library/c.txt" new
write_script "3 a.txt, 8 b.txt" "5 a.txt, 3 c.txt" "5 a.txt, 8 b.txt, 3 c.txt"
goes_on "$library" "$stick"
asks "$stick" "$library"
test -f "$library/b.txt"

# The first stick has a and is to get c, and the second has b.
start_over
for file in a b c; do write "$library/$file" "$file"; done
cp "$library/a" "$stick" && cp "$library/b" "$other"
write_script "40 a" "40 a, 40 c" "40 a, 40 b, 40 c" "40 b" "40 b"
asks "$library" "$other"
said "lacks a," && ! said "can't show which" || fail "It didn't give the doubt"
goes_on "$library" "$stick"
test -f "$stick/c"
