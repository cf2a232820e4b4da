#!/bin/sh
# Brings one stick up to date. Run it in the library's folder, and give it the stick's folder.
set -eu

say() { printf '%s\n' "$1" >&2; }
stop() { say "$1"; exit 1; }

[ -d "${1:-}" ] || stop "Give the folder on the stick that holds the library."
stick=$(CDPATH= cd -- "$1" && pwd -P)
[ "$stick" != "$(pwd -P)" ] || stop "Run this in the library's folder, and give it the stick's."

need() { [ -f "./$1" ] || stop "Nothing was changed, since this folder has no file $1"; }
spare() {
  [ ! "$stick/$1" -ef "$stick/$2" ] ||
    stop "Nothing was changed, since this stick takes $1 for the stranger $2. Give the page its real format."
}

# The library has every listed file, so a folder that lacks one isn't the library.
is_clear= missing=
clue() { [ -n "$is_clear" ] || [ ! -f "./$1" ] || [ -f "$stick/$1" ] || is_clear=yes; }
own() { [ -f "$stick/$1" ] || missing=$1; }
ask_if_in_doubt() {
  if [ -n "$is_clear" ] && [ -z "$missing" ]; then return; fi
  [ -n "$is_clear" ] || say "The files can't show which of these folders is the library."
  [ -z "$missing" ] || say "The folder that you gave lacks $missing, so it may be the wrong stick."
  say "This script is for the stick $1."
  say "  Taken for the library, and only read: $(pwd -P)"
  say "  Taken for the stick, and would be changed: $stick"
  say "Type yes to go on."
  answer=
  IFS= read -r answer || true
  [ "$answer" = yes ] || stop "Nothing was changed."
}

drop() { [ ! -f "$stick/$1" ] || rm -f "$stick/$1"; }
prune() { rmdir "$stick/$1" 2>/dev/null || true; }
put() {
  [ ! -d "$stick/$1" ] || stop "The folder $1 on the stick is in a file's way. Move it, and run this again."
  mkdir -p "$(dirname "$stick/$1")" && cp "./$1" "$stick/$1"
}
