// Scripts that carry out one stick's lists. Each is run in the library's folder, and is given the
// stick's. Before it deletes anything, it checks that it's in the library, with all that it will
// copy, and asks if either folder could be the wrong one.
import codec
import sha256
import unicode
import ./listing/listing { FilePath, Listing, folders_in }
import ./rules/changes { Changes, Record }
import ./rules/stick { Stick }

pub table Shell | extension: Str {
  posix         | "sh"
  powershell    | "ps1"
}

const posix_start: Str = embed "scripts/start.sh"
const powershell_start: Str = embed "scripts/start.ps1"
const posix_note: Str = embed "scripts/note.sh"
const powershell_note: Str = embed "scripts/note.ps1"

// `to_do` has the changes for each of the sticks, and `number` picks one of them.
pub fn script(
  shell: Shell,
  number: Size,
  sticks: [Stick],
  to_do: [Changes],
  library: Listing,
  record: Record,
) -> Text {
  (stick, changes) = (sticks[number], to_do[number])
  held = record.get(stick.id) else Map()
  copied = sorted_paths(changes.to_copy.filter((_, version) => version.note is none))
  dropped = sorted_paths(changes.to_delete) + sorted_paths(changes.to_copy)

  // The listed files that a script will seem to find, since to it a stranger looks like a copy.
  present = library.filter((path, _) => held.has(path) or stick.strangers.at(path) is not none)
  var needed = Set.of(copied)
  if landmark(changes, library, present) is some(path) { needed.add(path) }
  own = largest_own_file(changes, held, path => {
    record.any((id, files) => id != stick.id and files.has(path))
      or to_do.any(any_stick => any_stick.to_copy.has(path))
      or sticks.any(any_stick => any_stick.strangers.at(path) is not none)
  })

  // Without a byte-order mark, Windows would misread the accents in the paths.
  start = if shell == :posix { Text(posix_start) } else { "\u{feff}{powershell_start}" }

  // Old versions of changed files are deleted first too, or the stick could overflow halfway.
  [
    start,
    calls(shell, "need", needed.keys()),
    calls(shell, "clue", sorted_paths(clues(changes, library, present))),
    if own is some(path) { calls(shell, "own", [path]) } else { "" },
    spare_calls(shell, dropped, stick.strangers.files),
    calls(shell, "ask_if_in_doubt", [stick.name]),
    calls(shell, "drop", dropped),
    calls(shell, "prune", folders_in(changes.to_delete).keys().sorted().reversed()),
    calls(shell, "put", copied) + note_calls(shell, changes.to_copy),
    "echo 'The stick is up to date.'\n",
  ].join("\n")
}

// A file that tells the library's folder from any other, or a script could delete the originals.
// The best is one that the stick has neither before the script is run nor after.
fn landmark(changes: Changes, library: Listing, present: Listing) -> FilePath? {
  library.keys().min_by(path => (present.has(path), changes.to_copy.has(path)))
}

// Listed files that the stick lacks before the script is run, or after. If the folder that it's run
// in has one that the other lacks, that shows which is the library.
fn clues(changes: Changes, library: Listing, present: Listing) -> Listing {
  // The library has them all, so a script that's aimed at it is always in doubt.
  claim every path, _ in result { library.has(path) }

  // A stick with every listed path looks just like the library. If the other folder then lacks
  // one, that may only be because the original has been deleted since.
  mark = landmark(changes, library, present) else return Map()
  if present.has(mark) { return Map() }

  library.filter((path, _) => {
    is_new = changes.to_copy.has(path) and not present.has(path)
    path == mark or is_new or changes.to_delete.has(path)
  })
}

// The file that tells this stick from the others, before the script is run and after.
fn largest_own_file(
  changes: Changes,
  held: Listing,
  is_elsewhere: fn(FilePath) -> Bool,
) -> FilePath? {
  own = held.keys().filter(path => {
    is_kept = not changes.to_delete.has(path) and not changes.to_copy.has(path)
    is_kept and held[path].note is none and not is_elsewhere(path)
  })

  own.max_by(path => held[path].size)
}

// With exact sizes a plan tells names apart by their case, though the real stick may not.
fn spare_calls(shell: Shell, dropped: [Text], strangers: Listing) -> Text {
  if strangers.is_empty() { return "" }
  var alike = Map<Text, List<Text>>()
  for path, _ in strangers { alike.get_or_insert(unicode.lower(path), []).push(path) }
  dropped
    .flat_map(
      path => (alike.get(unicode.lower(path)) else []).map(
        stranger => "spare {quoted(shell, path)} {quoted(shell, stranger)}\n"
      )
    )
    .join("")
}

// A note isn't in the library, so the script carries it, in a form that no shell or editor alters.
fn note_calls(shell: Shell, to_copy: Listing) -> Text {
  var steps = ""
  for path, version in to_copy {
    text = version.note else continue
    steps += if shell == :posix { posix_note } else { powershell_note }
    steps += "note {quoted(shell, path)} '{codec.base64(text)}'\n"
  }

  steps
}

fn sorted_paths(files: Listing) -> List<Text> { files.map((path, _) => Text(path)).sorted() }

fn calls(shell: Shell, command: Str, paths: [Text]) -> Text {
  paths.map(path => "{command} {quoted(shell, path)}\n").join("")
}

fn quoted(shell: Shell, path: Str) -> Text {
  if shell == :posix { return "'{path.replace("'", `'\''`)}'" }

  // PowerShell also ends a string at a curly quote.
  var doubled = Text(path)
  for mark in ["'", "‘", "’", "‚", "‛"] { doubled = doubled.replace(mark, mark.repeat(2)) }
  "'{doubled}'"
}

expect quoted(:posix, "it's $(x)") == `'it'\''s $(x)'`
expect quoted(:powershell, "it's Yoel’s $x") == "'it''s Yoel’’s $x'"

pub type ScriptFile { pub readonly name: Text, pub readonly text: Text }

// The name can be typed without quotes. It ends in a digest of the text, since a browser saves a
// second download under another name, and a command would then run the first.
pub fn ScriptFile.new(shell: Shell, stick: Stick, text: Text) -> ScriptFile {
  letters = stick.name.lower_ascii().bytes.filter(byte => byte is 'a'..='z' | '0'..='9')
  digest = codec.hex(sha256.sha256(text)[..6])
  name = "update{stick.id + 1}-{letters.utf8_lossy()}-{digest}.{shell.extension}"
  ScriptFile { name, text }
}
