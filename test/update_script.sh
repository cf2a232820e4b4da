#!/bin/bash
# Lists real folders as the page suggests, and runs the Linux script that it writes for them.
source test/helpers/scratch.sh || exit
library="$work/my library" stick="$work/the stick"

# The command is taken from the page, so that a change to it is tried here too.
find_command=$(cat site/src/scripts/list.sh)
listing() { (cd "$1" && sh -c "${find_command:?}" && cat ../listing.txt); }

# Takes the listings of what the stick holds, and of what it's to hold.
write_script() {
  printf '%s\n\n%s\n\n%s\n' "$1" "$2" "$(listing "$library")" |
    stet run test/helpers/write_script.stet > "$work/update.sh"
}

write "$library/-it's \$(touch oops) \`x\` \"*\"/guía.pdf" new
write "$library/changed" longer
write "$library/was a folder" file
write "$library/was a file/inside" file
write "$stick/changed" old
write "$stick/was a folder/deep/inside" file
write "$stick/was a file" file

write_script "$(listing "$stick")" "$(listing "$library")"

# A file that the page never knew of has to survive.
write "$stick/photos/mine.jpg" mine
write "$library/photos/mine.jpg" mine

# From the wrong folder, or aimed at the library itself, it refuses and changes nothing.
if (cd "$work" && sh "$work/update.sh" "$stick"); then exit 1; fi
if (cd "$library" && sh "$work/update.sh" .); then exit 1; fi
test -f "$stick/was a file"
test -f "$library/changed"

# A second run, as after an interrupted one, does no harm.
for answer in "" yes; do
  (cd "$library" && sh "$work/update.sh" "$stick" <<< "$answer")
  diff -r "$library" "$stick"
done

# A script that only takes a file off the stick has nothing to copy, and still has to refuse.
write_script "$(listing "$library")" "$(listing "$library" | grep -v changed)"
if (cd "$work" && sh "$work/update.sh" "$library"); then exit 1; fi
test -f "$library/changed"

# Whatever mix of changes a script has, and wherever it's run, it leaves the library alone.
for mix in {,gone}\ {,moved}\ {,changed}\ {,new}\ {,elsewhere}; do
  rm -rf "$library" "$stick" "$work/original"
  for name in kept $mix; do
    case $name in kept | gone | moved | changed) write "$stick/a/$name" old ;; esac
    case $name in
      kept | moved) mkdir -p "$library/a" && cp -p "$stick/a/$name" "$library/a" ;;
      changed | new | elsewhere) write "$library/a/$name" fresh ;;
    esac
  done

  cp -a "$library" "$work/original"
  write_script "$(listing "$stick")" "$(listing "$library" | grep -Ev 'moved|elsewhere')"

  # It asks only if the stick has every listed path, and otherwise not even a yes gets past it.
  case $mix in *new* | *elsewhere*) when_wrong=yes when_right= ;; *) when_wrong=no when_right=yes ;; esac
  for folder in "$work" "$library" "$stick"; do
    if (cd "$folder" && sh "$work/update.sh" "$library" 2> /dev/null <<< "$when_wrong"); then
      echo "With '$mix', it ran in ${folder##*/}." && exit 1
    fi
  done

  (cd "$library" && sh "$work/update.sh" "$stick" &> /dev/null <<< "$when_right")
  diff -r "$work/original" "$library"
  rm -f "$library/a/moved" "$library/a/elsewhere"
  diff -r "$library" "$stick"
done

# A colleague's Thumbs.db keeps a folder from being removed, where a file of that name is to go.
rm -rf "$library" "$stick"
write "$library/guide" file
write "$stick/guide/page" old
write_script "$(listing "$stick")" "$(listing "$library")"
write "$stick/guide/Thumbs.db" theirs
if (cd "$library" && sh "$work/update.sh" "$stick"); then exit 1; fi
test "$(ls "$stick/guide")" = Thumbs.db

# Wherever an unknown file is, it survives, and a script succeeds just when its own file is in place.
rm -rf "$library"
write "$library/a/b/c" ours
write_script "" "$(listing "$library")"
for unknown in a a/b {.,a,a/b,a/b/c,a/b/c/c}/x; do
  rm -rf "$stick"
  write "$stick/$unknown" theirs
  succeeded=$(cd "$library" && sh "$work/update.sh" "$stick" &> /dev/null && echo yes || echo no)
  in_place=$(cmp -s "$library/a/b/c" "$stick/a/b/c" 2> /dev/null && echo yes || echo no)
  [ "$succeeded" = "$in_place" ] || { echo "With $unknown, succeeded: $succeeded." && exit 1; }
  test "$(cat "$stick/$unknown")" = theirs
done

# A skipped file that's listed, but isn't in the library, stops a script until there's a new listing.
rm -rf "$library" "$stick" && mkdir "$stick"
write "$library/Go/a.pdf" "ten bytes."
printf '\n\n10 Go/a.pdf\n\n10 Go/a.pdf\n4096 Drafts\n' |
  stet run test/helpers/write_script.stet > "$work/update.sh"
if (cd "$library" && sh "$work/update.sh" "$stick" 2> "$work/said"); then exit 1; fi
test "$(cat "$work/said")" = "Nothing was changed, since this folder has no file Drafts"
test -z "$(ls -A "$stick")"
write_script "" "$(listing "$library")"
(cd "$library" && sh "$work/update.sh" "$stick")
diff -r "$library" "$stick"
