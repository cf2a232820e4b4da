import ./fixtures { files }

fn slowly_matches(pattern: Str, name: Str) -> Bool {
  if pattern == "" { return name == "" }
  if pattern[0] == '*' {
    return slowly_matches(pattern[1..], name) or (name != "" and slowly_matches(pattern, name[1..]))
  }

  name.starts_with(pattern[..1]) and slowly_matches(pattern[1..], name[1..])
}

fn words_up_to(length: Int, letters: [Text]) -> List<Text> {
  if length == 0 { return [""] }
  words_up_to(length - 1, letters).flat_map(word => letters.map(letter => word + letter)) + [""]
}

test "every short pattern matches just the names that it should" {
  names = words_up_to(5, ["a", "b"])
  for pattern in words_up_to(5, ["a", "b", "*"]) {
    for name in names {
      expect matches(pattern, name) == slowly_matches(pattern, name)
    }
  }
}

test "any of an index's names will do, in either case, but only in its own folder" {
  var marks = Marks {}
  marks.set_index("a", "{usual_index} ,Thumbnails,")
  for name in ["index.html", "ÍNDICE.pdf", "LÉEME", "ReadMe.md", "leeme.txt", "thumbnails"] {
    expect marks.is_index("a", name)
    expect not marks.is_index("", name) and not marks.is_index("a/b", name)
  }

  expect not marks.is_index("a", each("index", "my index.html", "thumbnails2"))
}

test "an accent matches whether it's written as one character or as two" {
  var marks = Marks {}
  marks.set_index("", each("índice*", "i\u{301}ndice*"))
  expect marks.is_index("", each("Índice.html", "I\u{301}ndice.html"))
  expect not marks.is_index("", "indice.html")
}

test "a mark from a backup is lost if it isn't on a path at all" {
  path = Text(each("../a", "/a", "a/", "a\\b"))
  marks = Marks { skipped: Set.of([path, ""]) }
  expect marks.lost_in(files("1 a/b")) == [Mark { path, kind: :skip }]
}
