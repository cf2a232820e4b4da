import ./fixtures { files }

test "folders come before files, in the order of their names" {
  library = Library(files("1 a.txt, 2 Zig/x, 4 go/tour/y, 8 go/z"))
  expect library.children[root].map(at => library.entries[at].path) == ["go", "Zig", "a.txt"]

  deepest = library.find("go/tour/y") else panic("missing")
  above = library.folders_above(deepest)
  expect above.map(at => library.entries[at].path) == ["go/tour", "go", ""]

  totals = library.totals(at => library.entries[at].version?.size else 0)
  expect above.map(at => totals[at]) == [4, 12, 15]
}

test "a name that Windows forbids, or can't tell from its neighbor's, is noticed" {
  library = Library(files("1 README, 1 readme, 1 man/File::Spec.3, 1 man/readme"))
  awkward = library.entries.filter(entry => not entry.has_portable_name)
  expect awkward.map(entry => entry.path) == ["readme", "man/File::Spec.3"]
}

test "of the marks on a keyboard, just seven are refused in a name" {
  marks = `!"#$%&'()*+,-.:;<=>?@[]^_{|}~ `.bytes
  refused =
    marks.filter(mark => not Library(files("1\ta{Char(mark)}b")).entries[1].has_portable_name)
  expect refused.utf8_lossy() == `"*:<>?|`
}

expect Library(Map()).entries.size == 1
