// Short ways for tests to write a library and its sticks, and to read them back.
import ../listing/listing { Listing }
import ../listing/reading { read_listing }
import ./changes { Record }
import ./library { Library }
import ./load { Load }
import ./marks { Marks }
import ./outline { Outline }
import ./stick { Stick }

// Reads files that are written as "5 a/x, 3 b".
pub fn files(text: Str) -> Listing { read_listing(text.replace(", ", "\n")).files }

pub fn marked(
  text: Str,
  whole: [Text] = [],
  indexed: [Text] = [],
  skipped: [Text] = [],
) -> Frozen<Outline> {
  marks = Marks {
    skipped: Set.of(skipped),
    whole: Set.of(whole),
    indexes: Map.of(indexed, path => (path, "index*")),
  }

  Frozen.of(Outline(Frozen.of(Library(files(text))), marks))
}

pub fn position(outline: Frozen<Outline>, path: Str) -> Size {
  outline.library.find(path) else panic("there's no {path}")
}

// Sticks named A, B, C and so on, on which sizes count just as they're listed.
pub fn sticks(capacities: [Int], away: [Size] = []) -> List<Stick> {
  List.filled_by(capacities.size, id => Stick {
    id,
    name: "ABCDEFGH"[id..id + 1],
    capacity: capacities[id],
    format: :exact,
    is_away: away.has(id),
  })
}

// The record of those sticks, from the files that each has.
pub fn recorded(held: [Text]) -> Record {
  var record: Record = Map()
  for id, text in held { record[id] = files(text) }
  record
}

pub fn paths_on(record: Record, stick: Stick) -> List<Text> {
  (record.get(stick.id) else Map()).map((path, _) => Text(path))
}

// The paths of a load's files, and of its folders too.
pub fn entries_on(load: Load) -> List<Text> {
  load.held.keys().map(at => load.outline.library.entries[at].path)
}

pub fn files_on(load: Load) -> Text {
  entries = load.held.keys().map(at => load.outline.library.entries[at])
  entries.filter(entry => entry.is_file()).map(entry => entry.path).sorted().join(" ")
}
