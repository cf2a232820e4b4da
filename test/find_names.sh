#!/bin/bash
# Lists real files that have odd names with the page's `find` command, and opens that listing.
source test/helpers/scratch.sh || exit
export LC_ALL=C
library="$work/library"
find_command=$(cat site/src/scripts/list.sh)

# Makes a library of files with these names, and prints what the page reads.
read_back() {
  rm -rf "$library" && mkdir "$library"
  (cd "$library" && touch "${@/#/./}" && sh -c "${find_command:?}")
  stet run test/helpers/open_listing.stet < "$work/listing.txt"
}

# The first is how a Mac names a folder's icon, and the last is "guía" in Latin-1.
for name in $'Icon\r' $'notes\n7 more' $'gu\xeda'; do
  test "$(read_back plain "$name")" = $'./plain\nreported'
done

# Whichever byte a name has, and wherever, the file comes back under its own name or is reported.
for code in {1..46} {48..255}; do
  printf -v byte "\\x$(printf %x "$code")"
  names=("${byte}start" "mid${byte}dle" "end$byte")
  if ((code < 32 || code == 92 || code > 127)); then
    expected=$'reported\nreported\nreported'
  else
    expected=$(printf './%s\n' "${names[@]}" | sort)
  fi

  [ "$(read_back "${names[@]}" | sort)" = "$expected" ] || { echo "Byte $code is misread." && exit 1; }
done
