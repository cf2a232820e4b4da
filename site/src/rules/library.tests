import ./fixtures { files }

test "folders come before files, in the order of their names" {
  library = Library(files("1 a.txt, 2 Zig/x, 4 go/tour/y, 8 go/z"))
  expect library.children[root].map(at => library.entries[at].path) == ["go", "Zig", "a.txt"]

  deepest = library.find("go/tour/y") else panic("missing")
  above = library.folders_above(deepest)
  expect above.map(at => library.entries[at].path) == ["go/tour", "go", ""]

  totals = library.totals(at => library.entries[at].version?.size else 0)
  expect above.map(at => totals[at]) == [4, 12, 15]
}

expect Library(Map()).entries.size == 1
