// Scripts that carry out one stick's lists. Each is run in the library's folder, and is given the
// stick's. Before it deletes anything, it checks that it's in the library, with all that it will
// copy.
import ./listing/listing { FilePath, Listing, folders_in }
import ./rules/changes { Changes }
import ./rules/stick { Stick }

pub table Shell | extension: Str {
  posix         | "sh"
  powershell    | "ps1"
}

const posix_start: Str = embed "scripts/start.sh"
const powershell_start: Str = embed "scripts/start.ps1"

// `held` is what the stick has now.
pub fn script(shell: Shell, changes: Changes, library: Listing, held: Listing) -> Text {
  copied = sorted_paths(changes.to_copy)
  var needed = Set.of(copied)
  if landmark(changes, library, held) is some(path) { needed.add(path) }

  // Without a byte-order mark, Windows would misread the accents in the paths.
  start = if shell == :posix { Text(posix_start) } else { "\u{feff}{powershell_start}" }

  // Old versions of changed files are deleted first too, or the stick could overflow halfway.
  [
    start,
    calls(shell, "need", needed.keys()),
    calls(shell, "drop", sorted_paths(changes.to_delete) + copied),
    calls(shell, "prune", folders_in(changes.to_delete).keys().sorted().reversed()),
    calls(shell, "put", copied),
    "echo 'The stick is up to date.'\n",
  ].join("\n")
}

// A file that tells the library's folder from any other, or a script could delete the originals.
// The best is one that the stick has neither before the script is run nor after.
fn landmark(changes: Changes, library: Listing, held: Listing) -> FilePath? {
  library.keys().min_by(path => (held.has(path), changes.to_copy.has(path)))
}

fn sorted_paths(files: Listing) -> List<Text> { files.map((path, _) => Text(path)).sorted() }

fn calls(shell: Shell, command: Str, paths: [Text]) -> Text {
  paths.map(path => "{command} {quoted(shell, path)}\n").join("")
}

fn quoted(shell: Shell, path: Str) -> Text {
  if shell == :posix { return "'{path.replace("'", `'\''`)}'" }

  // PowerShell also ends a string at a curly quote.
  var doubled = Text(path)
  for mark in ["'", "‘", "’", "‚", "‛"] { doubled = doubled.replace(mark, mark.repeat(2)) }
  "'{doubled}'"
}

expect quoted(:posix, "it's $(x)") == `'it'\''s $(x)'`
expect quoted(:powershell, "it's Yoel’s $x") == "'it''s Yoel’’s $x'"

// Gives a name that can be typed without quotes. The id keeps apart sticks whose names are alike.
pub fn file_name(shell: Shell, stick: Stick) -> Text {
  letters = stick.name.lower_ascii().bytes.filter(byte => byte is 'a'..='z' | '0'..='9')
  "update{stick.id + 1}-{letters.utf8_lossy()}.{shell.extension}"
}
