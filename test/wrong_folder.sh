#!/bin/bash
# Gives the Linux script the two folders swapped, or another stick's, and sees when it asks.
source test/helpers/scratch.sh || exit
library="$work/my library" stick="$work/the stick" other="$work/another stick"
name="Yoel's \$(x)"

start_over() { rm -rf "$library" "$stick" "$other" && mkdir "$library" "$stick" "$other"; }
contents() { (cd "$work" && grep -r '' "my library" "the stick" "another stick" | sort || true); }

# Takes what the stick holds, what it's to hold and the library, and then the first two for any
# other stick. Each is written as "1 a, 2 b".
write_script() {
  printf '%s\n\n' "$@" | sed 's/, /\n/g' | head -c -2 |
    stet run test/helpers/write_script.stet -- "$name" > "$work/update.sh"
}

# Runs the script in one folder on another, with this as its input.
run() { (cd "$1" && printf '%b' "${3:-}" | sh "$work/update.sh" "$2" &> "$work/said"); }
said() { grep -qF -- "$1" "$work/said"; }
fail() { echo "$1, at line ${BASH_LINENO[-2]}. It said:" && cat "$work/said" && exit 1; }

stops() {
  before=$(contents)
  if run "$@"; then fail "It went on"; fi
  [ "$(contents)" = "$before" ] || fail "It changed something"
}

asks() {
  stops "$@"
  said "Type yes" && said "$name" && said "only read: $1" && said "would be changed: $2" ||
    fail "It didn't ask, or didn't say of what"
}

goes_on() { run "$@" && ! said "Type yes" || fail "It didn't just go on"; }

# The stick has every listed path: a.txt has changed, and b.txt is now skipped.
old_edition() {
  start_over
  write "$library/a.txt" newer && write "$library/b.txt" original
  write "$stick/a.txt" old && write "$stick/b.txt" original
}

old_edition
write_script "3 a.txt, 8 b.txt" "5 a.txt" "5 a.txt, 8 b.txt"
for answer in "" "no\n" "\n" "y\n" "YES\n" " yes\n" "yes please\n" "no\nyes\n"; do
  asks "$stick" "$library" "$answer"
done

said "can't show which" || fail "It didn't give the doubt"
answer=yes asks "$library" "$stick"
run "$library" "$stick" "yes\n"
test "$(ls "$stick") $(cat "$stick/a.txt")" = "a.txt newer"

# A new file shows which is the library, but only until it has been copied.
old_edition
write "$library/c.txt" new
write_script "3 a.txt, 8 b.txt" "5 a.txt, 3 c.txt" "5 a.txt, 8 b.txt, 3 c.txt"
goes_on "$library" "$stick"
asks "$stick" "$library"
test -f "$library/b.txt"

# The first stick has a and is to get c, and the second has b.
start_over
for file in a b c; do write "$library/$file" "$file"; done
cp "$library/a" "$stick" && cp "$library/b" "$other"
write_script "40 a" "40 a, 40 c" "40 a, 40 b, 40 c" "40 b" "40 b"
asks "$library" "$other"
said "lacks a," && ! said "can't show which" || fail "It didn't give the doubt"
goes_on "$library" "$stick"
test -f "$stick/c"

# Makes a library and a stick with a file of each of these kinds, and the script for them. A file
# that's moved or elsewhere is listed, and isn't for this stick.
make_mix() {
  start_over
  local held=() wanted=() listed=() IFS=,
  for kind; do
    case $kind in kept | gone | moved | changed) write "$stick/$kind" old && held+=(" 3 $kind") ;; esac
    case $kind in
      kept | moved) write "$library/$kind" old && listed+=(" 3 $kind") ;;
      changed | new | elsewhere) write "$library/$kind" fresh && listed+=(" 5 $kind") ;;
    esac

    case $kind in kept | changed | new) wanted+=("${listed[-1]}") ;; esac
  done

  write_script "${held[*]}" "${wanted[*]}" "${listed[*]}"
}

for mix in {,gone}\ {,moved}\ {,changed}\ {,new}\ {,elsewhere}; do
  make_mix kept $mix
  rm -rf "$work/at first" && cp -a "$stick" "$work/at first"

  # However far an earlier run got, a swap changes nothing.
  for last in $(grep -nE "^(drop|put) " "$work/update.sh" | cut -d: -f1); do
    head -n "$last" "$work/update.sh" > "$work/cut short.sh"
    (cd "$library" && echo yes | sh "$work/cut short.sh" "$stick" &> /dev/null)
    stops "$stick" "$library"
  done

  # Nor does it once someone has copied all of the library to the stick.
  cp "$library"/* "$stick"
  asks "$stick" "$library"
  asks "$library" "$stick"

  # The right way round, it asks just if the files leave a doubt, the first time and the second.
  rm -rf "$stick" && mv "$work/at first" "$stick"
  stops "$stick" "$library"
  case $mix in *new* | *elsewhere*) goes_on "$library" "$stick" ;; *) asks "$library" "$stick" ;; esac
  run "$library" "$stick" yes
  case $mix in *moved*new* | *elsewhere*) goes_on "$library" "$stick" ;; *) asks "$library" "$stick" ;; esac
done

# An original that was deleted since the listing doesn't make the library pass for the stick.
make_mix kept changed moved
rm "$library/moved"
asks "$stick" "$library"

# Of all that the stick could lack, only the largest file that it alone keeps unchanged is a doubt.
own="1 small, 2 it's largest" shared="5 index, 5 to be shared, 5 was shared"
write_script "$own, $shared, 7 changed, 7 moved" "$own, $shared, 8 changed, 9 new" \
  "$own, $shared, 8 changed, 7 moved, 9 new" "5 index, 5 was shared" "5 index, 5 to be shared"
files=(small "it's largest" index "to be shared" "was shared" changed moved)
for lacking in "${files[@]}"; do
  start_over
  for file in "${files[@]}" new; do write "$library/$file" text; done
  cp "$library"/* "$stick" && rm "$stick/new" "$stick/$lacking"
  if [ "$lacking" = "it's largest" ]; then asks "$library" "$stick"; else goes_on "$library" "$stick"; fi
done
