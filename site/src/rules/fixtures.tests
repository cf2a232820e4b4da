// Short ways for tests to write a library.
import ../listing/listing { Listing }
import ../listing/reading { read_listing }
import ./library { Library }
import ./marks { Marks }
import ./outline { Outline }

// Reads files that are written as "5 a/x, 3 b".
pub fn files(text: Str) -> Listing { read_listing(text.replace(", ", "\n")).files }

pub fn marked(
  text: Str,
  whole: [Text] = [],
  indexed: [Text] = [],
  skipped: [Text] = [],
) -> Frozen<Outline> {
  marks = Marks {
    skipped: Set.of(skipped),
    whole: Set.of(whole),
    indexes: Map.of(indexed, path => (path, "index*")),
  }

  Frozen.of(Outline(Frozen.of(Library(files(text))), marks))
}

pub fn position(outline: Frozen<Outline>, path: Str) -> Size {
  outline.library.find(path) else panic("there's no {path}")
}
