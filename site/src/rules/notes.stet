// The note on each stick, which tells whoever borrows it where the rest of the library is.
import ../listing/listing { FilePath, Listing, Version }
import ./library { Library, root }
import ./load { Load }
import ./outline { Outline }

pub data Note { path: FilePath, text: Text }

pub fn Note.version(self) -> Version { Version { size: @text.size, note: @text } }

// The note for each of the loads, in their order.
pub fn notes_for(outline: Outline, loads: [Load]) -> List<Note?> {
  if loads.all(load => load.stick.note_room is none) { return loads.map(_ => none) }

  library = outline.library.value
  given = loads.map(load => library.branches_with(at => load.holds(at)))
  left_out =
    library.branches_with(at => outline.is_chosen(at) and not loads.any(load => load.holds(at)))
  lines = folders_named(outline).map(folder => line_for(library, loads, given, left_out, folder))
  taken = Set.of(library.entries.map(entry => top_name(entry.path)))

  List.filled_by(loads.size, number => {
    stick = loads[number].stick
    if stick.note_room is none or not given[number][root] { return none }
    Note {
      path: free_path(taken, stick.strangers.files),
      text: "This is {stick.name}\r\n{lines.join("")}",
    }
  })
}

// The folders at the top and those directly inside them, if they have a chosen file.
fn folders_named(outline: Outline) -> List<Size> {
  library = outline.library
  has_chosen = library.branches_with(at => outline.is_chosen(at))
  library.children[root]
    .flat_map(top => [top] + library.children[top])
    .filter(at => has_chosen[at] and not library.entries[at].is_file())
}

fn line_for(
  library: Library,
  loads: [Load],
  given: [List<Bool>],
  left_out: [Bool],
  folder: Size,
) -> Text {
  var places = List<Text>()
  for number, load in loads {
    if given[number][folder] { places.push(load.stick.name) }
  }

  if left_out[folder] { places.push("left out") }
  "{library.entries[folder].path}: {places.join(", ")}\r\n"
}

// Case is ignored even with exact sizes, since the real stick may ignore it.
fn free_path(taken: Set<Text>, strangers: Listing) -> FilePath {
  theirs = Set.of(strangers.keys().map(path => top_name(path)))
  var path: FilePath = "WHERE.txt", number = 1
  while taken.has(top_name(path)) or theirs.has(top_name(path)) {
    number += 1
    path = "WHERE-{number}.txt"
  }

  path
}

// The name that a path takes up in the library's own folder, whatever its case.
fn top_name(path: Str) -> Text { path.cut('/').0.lower_ascii() }
