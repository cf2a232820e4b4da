// Scripts that carry out one stick's lists. Each is run in the library's folder, and is given the
// stick's. It checks that all it will copy is there, before it deletes anything.
import ./listing/listing { Listing, folders_in }
import ./rules/changes { Changes }
import ./rules/stick { Stick }

pub table Shell | extension: Str {
  posix         | "sh"
  powershell    | "ps1"
}

const posix_start: Str = embed "scripts/start.sh"
const powershell_start: Str = embed "scripts/start.ps1"

pub fn script(shell: Shell, changes: Changes) -> Text {
  copied = sorted_paths(changes.to_copy)

  // Without a byte-order mark, Windows would misread the accents in the paths.
  start = if shell == :posix { Text(posix_start) } else { "\u{feff}{powershell_start}" }

  // Old versions of changed files are deleted first too, or the stick could overflow halfway.
  [
    start,
    calls(shell, "need", copied),
    calls(shell, "drop", sorted_paths(changes.to_delete) + copied),
    calls(shell, "prune", folders_in(changes.to_delete).keys().sorted().reversed()),
    calls(shell, "put", copied),
    "echo 'The stick is up to date.'\n",
  ].join("\n")
}

fn sorted_paths(files: Listing) -> List<Text> { files.map((path, _) => Text(path)).sorted() }

fn calls(shell: Shell, command: Str, paths: [Text]) -> Text {
  paths.map(path => "{command} {quoted(shell, path)}\n").join("")
}

fn quoted(shell: Shell, path: Str) -> Text {
  if shell == :posix { return "'{path.replace("'", `'\''`)}'" }

  // PowerShell also ends a string at a curly quote.
  var doubled = Text(path)
  for mark in ["'", "‘", "’", "‚", "‛"] { doubled = doubled.replace(mark, mark.repeat(2)) }
  "'{doubled}'"
}

expect quoted(:posix, "it's $(x)") == `'it'\''s $(x)'`
expect quoted(:powershell, "it's Yoel’s $x") == "'it''s Yoel’’s $x'"

// Gives a name that can be typed without quotes. The id keeps apart sticks whose names are alike.
pub fn file_name(shell: Shell, stick: Stick) -> Text {
  letters = stick.name.lower_ascii().bytes.filter(byte => byte is 'a'..='z' | '0'..='9')
  "update{stick.id + 1}-{letters.utf8_lossy()}.{shell.extension}"
}
