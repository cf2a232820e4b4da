#!/bin/bash
# Lists a real stick as the page suggests, and runs the Linux script beside its strangers.
source test/helpers/scratch.sh || exit
library="$work/library" drive="$work/drive" stick="$work/drive/docs"

contents() { (cd "$drive" && grep -r '' . | sort); }

# Takes what the stick holds, what it's to hold, the library and the strangers, each as "1 a, 2 b".
run_script() {
  printf '%s\n\n' "$1" "$2" "$3" | sed 's/, /\n/g' | head -c -2 |
    stet run test/helpers/write_script.stet -- A "${4//, /$'\n'}" > "$work/update.sh"
  (cd "$library" && sh "$work/update.sh" "$stick" &> "$work/said")
}

write "$library/a" same && write "$library/b" longer && write "$library/c" new
write "$stick/a" same && write "$stick/b" cut && write "$stick/fotos/old" gone
write "$stick/fotos/x.jpg" theirs

# The command finds every file, and writes nothing anywhere on the stick.
before=$(contents) command=$(cat site/src/scripts/list_stick.sh)
mkdir "$work/my home" && (cd "$stick" && HOME="$work/my home" sh -c "${command:?}")
test "$(contents)" = "$before"
found=$(stet run test/helpers/open_listing.stet < "$work/my home/stick-listing.txt" | sort | xargs)
test "$found" = "./a ./b ./fotos/old ./fotos/x.jpg"

run_script "4 a, 3 b, 4 fotos/old" "4 a, 6 b, 3 c" "4 a, 6 b, 3 c" "6 fotos/x.jpg"
test "$(contents | xargs)" = "./docs/a:same ./docs/b:longer ./docs/c:new ./docs/fotos/x.jpg:theirs"

# A stranger at a listed path can't show which folder is the library, so another file has to.
write "$library/plan" ours && write "$stick/plan" theirs && write "$library/z" elsewhere
write "$library/b" newer
run_script "4 a, 6 b" "4 a, 5 b" "4 a, 5 b, 4 plan, 9 z" "6 plan"
test "$(cat "$stick/b") $(cat "$stick/plan")" = "newer theirs"

# A link stands in for a stick that ignores case, on which two names lead to one file.
write "$library/notas" ours && write "$stick/Notas" theirs && ln "$stick/Notas" "$stick/notas"
before=$(contents)
if run_script "4 a" "4 a, 4 notas" "4 a, 4 notas, 9 z" "6 Notas"; then exit 1; fi
grep -q "for the stranger Notas" "$work/said"
test "$(contents)" = "$before"

rm "$stick/notas"
run_script "4 a" "4 a, 4 notas" "4 a, 4 notas, 9 z" "6 Notas"
test "$(cat "$stick/notas") $(cat "$stick/Notas")" = "ours theirs"
