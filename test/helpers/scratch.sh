# Each script in test/ starts by sourcing this. It gets a scratch folder, $work, which goes when the
# script ends.
set -euo pipefail
exec < /dev/null  # A stick's script that asks gets no answer, unless it's given one.
work=$(mktemp -d)
trap 'rm -rf "$work"' EXIT

# Takes a file's path and its text, and makes any folders that it needs.
write() { mkdir -p "$(dirname "$1")" && printf '%s' "$2" > "$1"; }
