import ./fixtures { marked, position }

fn paths_with(outline: Frozen<Outline>, role: Role) -> List<Text> {
  paths = outline.library.entries.map(entry => entry.path)
  paths.filter(path => outline.roles[position(outline, path)] == role).sorted()
}

test "all that's chosen in a whole folder is bound to it" {
  outline = marked("1 a/b/x, 1 a/old/y, 1 c/z", whole: ["a"], skipped: ["a/old"])
  expect paths_with(outline, :bound) == ["a/b", "a/b/x"]
  expect paths_with(outline, :skipped) == ["a/old", "a/old/y"]
  expect outline.anchor(position(outline, "a/b/x")) == position(outline, "a")
}

test "an index is the files and folders directly inside that match, in either case" {
  outline =
    marked("1 a/INDEX.html, 1 a/index_files/s.css, 1 a/b/index.html, 1 index.html", indexed: ["a"])
  expect paths_with(outline, :bound) == ["a/INDEX.html", "a/index_files", "a/index_files/s.css"]
}

test "a name that Windows forbids, or can't tell from its neighbor's, is noticed" {
  outline = marked("1 README, 1 readme, 1 man/File::Spec.3, 1 man/readme")
  expect outline.awkward_names.keys().map(at => outline.library.entries[at].path)
    == ["readme", "man/File::Spec.3"]
}

test "of the marks on a keyboard, just seven are refused in a name" {
  signs = `!"#$%&'()*+,-.:;<=>?@[]^_{|}~ `.bytes
  refused = signs.filter(sign => marked("1\ta{Char(sign)}b").awkward_names.has(1))
  expect refused.utf8_lossy() == `"*:<>?|`
}
