import ./fixtures { marked, position }

fn paths_with(outline: Frozen<Outline>, role: Role) -> List<Text> {
  paths = outline.library.entries.map(entry => entry.path)
  paths.filter(path => outline.roles[position(outline, path)] == role).sorted()
}

test "all that's chosen in a whole folder is bound to it" {
  outline = marked("1 a/b/x, 1 a/old/y, 1 c/z", whole: ["a"], skipped: ["a/old"])
  expect paths_with(outline, :bound) == ["a/b", "a/b/x"]
  expect paths_with(outline, :skipped) == ["a/old", "a/old/y"]
  expect outline.anchor(position(outline, "a/b/x")) == position(outline, "a")
}

test "an index is the files and folders directly inside that match, in either case" {
  outline =
    marked("1 a/INDEX.html, 1 a/index_files/s.css, 1 a/b/index.html, 1 index.html", indexed: ["a"])
  expect paths_with(outline, :bound) == ["a/INDEX.html", "a/index_files", "a/index_files/s.css"]
}
