#!/bin/sh
# Brings one stick up to date. Run it in the library's folder, and give it the stick's folder.
set -eu

stop() { printf '%s\n' "$1" >&2; exit 1; }

[ -d "${1:-}" ] || stop "Give the folder on the stick that holds the library."
stick=$(CDPATH= cd -- "$1" && pwd -P)
[ "$stick" != "$(pwd -P)" ] || stop "Run this in the library's folder, and give it the stick's."

need() { [ -f "./$1" ] || stop "Nothing was changed, since this folder has no file $1"; }
drop() { [ ! -f "$stick/$1" ] || rm -f "$stick/$1"; }
prune() { rmdir "$stick/$1" 2>/dev/null || true; }
put() {
  [ ! -d "$stick/$1" ] || stop "The folder $1 on the stick is in a file's way. Move it, and run this again."
  mkdir -p "$(dirname "$stick/$1")" && cp "./$1" "$stick/$1"
}
