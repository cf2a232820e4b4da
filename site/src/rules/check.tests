import ./changes { Changes }
import ./fixtures { files }

fn to_copy(check: Check, library: Str) -> List<Text> {
  Changes.between(check.copies, files(library)).to_copy.map((path, _) => Text(path))
}

test "a copy's date is ignored, and an outdated one stays outdated" {
  library = "1\tJune\tsame, 1\tJune\told, 2\tJune\tgrown, 2\tJune\tcut, 3\tJune\tby hand"
  before = Check { copies: files("1\tJune\tsame, 1\tMay\told, 1\tMay\tgrown, 2\tJune\tcut") }
  found = files("1\tJuly\tsame, 1\tJune\told, 2\tJuly\tgrown, 1\tJune\tcut, 3 by hand")
  check = Check(found, before, files(library))
  expect check.strangers.is_empty() and to_copy(check, library) == ["old", "cut"]
}

test "a copy of the wrong size doesn't pass for a later edition that has its size" {
  check = Check(files("5 a"), Check {}, files("9\tMay\ta"))
  expect to_copy(check, "5\tJune\ta") == ["a"]
}

test "a stranger stays one until it isn't found, and a file that's gone from the library isn't one" {
  before = Check { copies: files("1 gone"), strangers: files("1 theirs, 1 taken off") }
  check = Check(files("2 gone, 2 theirs, 3 go"), before, files("2 theirs, 1 go/a"))
  expect check == Check { copies: files("2 gone"), strangers: files("2 theirs, 3 go") }
}

const old_note = Note { path: "WHERE.txt", text: "This is A\r\n" }

fn holding(note: Note) -> Listing { Map.of([note], it => (it.path, it.version())) }

test "a recorded note stays the note, and is current only at its own size and text" {
  before = Check { copies: holding(old_note) }
  planned: Note? = each(none, some(old_note), some(Note { ..old_note, text: "This is Z\r\n" }))
  expect Check(files("11 WHERE.txt"), before, Map(), planned) == before

  edited = Check(files("12 WHERE.txt"), before, Map(), planned)
  expect edited.strangers.is_empty()
  expect Changes.between(edited.copies, holding(old_note)).to_copy == holding(old_note)
}

test "a note that wasn't recorded is known by its name and size, and no other file passes for it" {
  new_note = Note { ..old_note, text: "This is Ana\r\n" }
  before = Check { copies: if each(false, true) { holding(old_note) } else { Map() } }
  expect Check(files("13 WHERE.txt"), before, Map(), new_note)
    == Check { copies: holding(new_note) }

  theirs = files(each("12 WHERE.txt", "11 where.txt", "11 a/WHERE.txt"))
  expect Check(theirs, Check {}, Map(), old_note) == Check { strangers: theirs }
  expect Check(files("11 WHERE.txt"), Check {}, Map()).copies.is_empty()
}
