// Short ways for tests to write a library.
import ../listing/listing { Listing }
import ../listing/reading { read_listing }
import ./library { Library }
import ./load { Load }
import ./marks { Marks }
import ./outline { Outline }
import ./stick { Stick }

// Reads files that are written as "5 a/x, 3 b".
pub fn files(text: Str) -> Listing { read_listing(text.replace(", ", "\n")).files }

pub fn marked(
  text: Str,
  whole: [Text] = [],
  indexed: [Text] = [],
  skipped: [Text] = [],
) -> Frozen<Outline> {
  marks = Marks {
    skipped: Set.of(skipped),
    whole: Set.of(whole),
    indexes: Map.of(indexed, path => (path, "index*")),
  }

  Frozen.of(Outline(Frozen.of(Library(files(text))), marks))
}

pub fn position(outline: Frozen<Outline>, path: Str) -> Size {
  outline.library.find(path) else panic("there's no {path}")
}

// Sticks named A, B, C and so on, on which sizes count just as they're listed.
pub fn sticks(capacities: [Int]) -> List<Stick> {
  List.filled_by(capacities.size, id => Stick {
    id,
    name: "ABCDEFGH"[id..id + 1],
    capacity: capacities[id],
    format: :exact,
  })
}

pub fn files_on(load: Load) -> Text {
  entries = load.held.keys().map(at => load.outline.library.entries[at])
  entries.filter(entry => entry.is_file()).map(entry => entry.path).sorted().join(" ")
}
