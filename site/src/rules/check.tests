import ./changes { Changes }
import ./fixtures { files }

fn to_copy(check: Check, library: Str) -> List<Text> {
  Changes.between(check.copies, files(library)).to_copy.map((path, _) => Text(path))
}

test "a copy's date is ignored, and an outdated one stays outdated" {
  library = "1\tJune\tsame, 1\tJune\told, 2\tJune\tgrown, 2\tJune\tcut, 3\tJune\tby hand"
  before = Check { copies: files("1\tJune\tsame, 1\tMay\told, 1\tMay\tgrown, 2\tJune\tcut") }
  found = files("1\tJuly\tsame, 1\tJune\told, 2\tJuly\tgrown, 1\tJune\tcut, 3 by hand")
  check = Check(found, before, files(library))
  expect check.strangers.is_empty() and to_copy(check, library) == ["old", "cut"]
}

test "a copy of the wrong size doesn't pass for a later edition that has its size" {
  check = Check(files("5 a"), Check {}, files("9\tMay\ta"))
  expect to_copy(check, "5\tJune\ta") == ["a"]
}

test "a stranger stays one until it isn't found, and a file that's gone from the library isn't one" {
  before = Check { copies: files("1 gone"), strangers: files("1 theirs, 1 taken off") }
  check = Check(files("2 gone, 2 theirs, 3 go"), before, files("2 theirs, 1 go/a"))
  expect check == Check { copies: files("2 gone"), strangers: files("2 theirs, 3 go") }
}
