// The note on each stick, which tells whoever borrows it where the rest of the library is.
import ../listing/listing { FilePath, Listing, Version }
import ./library { Library, root }
import ./load { Load }
import ./outline { Outline }

pub data Note { path: FilePath, text: Text }

pub fn Note.version(self) -> Version { Version { size: @text.size, note: @text } }

// The note for each of the loads, in their order.
pub fn notes_for(outline: Outline, loads: [Load]) -> List<Note?> {
  claim result.size == loads.size
  claim every number, load in loads { is_note_for(result[number], outline, load) }

  if outline.notes == :off or loads.is_empty() { return loads.map(_ => none) }

  library = outline.library.value
  given = loads.map(load => library.branches_with(at => load.holds(at)))
  lines = rows_for(outline, loads, given).map(row => row.line(library, loads)).join("")
  taken = Set.of(library.entries.map(entry => top_name(entry.path)))

  List.filled_by(loads.size, number => {
    stick = loads[number].stick
    if not given[number][root] { return none }
    Note { path: free_path(taken, stick.strangers.files), text: "This is {stick.name}\r\n{lines}" }
  })
}

// With notes on, a stick has one just if it's given a file, at a path that's no one else's.
pub spec fn is_note_for(note: Note?, outline: Outline, load: Load) -> Bool {
  is_wanted = outline.notes != :off and outline.library.has_file_in(root, at => load.holds(at))
  it = note else return not is_wanted
  is_wanted
    and (every entry in outline.library.entries { top_name(entry.path) != top_name(it.path) })
    and every path, _ in load.stick.strangers.files { top_name(path) != top_name(it.path) }
}

// What a line says of a folder. The sticks go by their positions.
data Row { folder: Size, sticks: List<Size>, has_left_out: Bool }

// `given` says of each load and each entry whether the load has a file there.
fn rows_for(outline: Outline, loads: [Load], given: [List<Bool>]) -> List<Row> {
  proved require given.size == loads.size and every number, load in loads {
    given[number].size == outline.size() and every at in 0..outline.size() {
      given[number][at] == outline.library.has_file_in(at, file => load.holds(file))
    }
  }

  claim every at in 0..outline.size() {
    (any row in result { row.folder == at }) == has_line(outline, at)
  }

  claim every row in result { row.is_true(outline, loads) }

  library = outline.library
  left_out =
    library.branches_with(at => outline.is_chosen(at) and not loads.any(load => load.holds(at)))
  all_sticks = List.filled_by(loads.size, number => Size(number))
  folders_named(outline).map(folder => Row {
    folder,
    sticks: all_sticks.filter(number => given[number][folder]),
    has_left_out: left_out[folder],
  })
}

spec fn Row.is_true(self, outline: Outline, loads: [Load]) -> Bool {
  library = outline.library
  (every number, load in loads {
    @sticks.has(number) == library.has_file_in(@folder, file => load.holds(file))
  })
    and @has_left_out == library.has_file_in(
      @folder,
      file => outline.is_chosen(file) and not loads.any(load => load.holds(file)),
    )
}

// A folder has a line if it's at the top or directly inside one that is, and has a chosen file.
spec fn has_line(outline: Outline, at: Size) -> Bool {
  at != root
    and outline.parent(outline.parent(at)) == root
    and not outline.library.entries[at].is_file()
    and outline.library.has_file_in(at, file => outline.is_chosen(file))
}

fn folders_named(outline: Outline) -> List<Size> {
  claim every at in result { at < outline.size() }
  claim every at in 0..outline.size() { result.has(at) == has_line(outline, at) }

  library = outline.library
  has_chosen = library.branches_with(at => outline.is_chosen(at))
  var high = List<Size>()
  for done, top in library.children[root] {
    invariant every at: Size {
      high.has(at)
        == any it in library.children[root][..done] { at == it or library.children[it].has(at) }
    }

    high.push(top)
    high.extend(library.children[top])
  }

  high.filter(at => has_chosen[at] and not library.entries[at].is_file())
}

fn Row.line(self, library: Library, loads: [Load]) -> Text {
  var places = @sticks.map(number => loads[number].stick.name)
  if @has_left_out { places.push("left out") }
  "{library.entries[@folder].path}: {places.join(", ")}\r\n"
}

// Case is ignored even with exact sizes, since the real stick may ignore it.
fn free_path(taken: Set<Text>, strangers: Listing) -> FilePath {
  claim not taken.has(top_name(result))
  claim every path, _ in strangers { top_name(path) != top_name(result) }

  theirs = Set.of(strangers.keys().map(path => top_name(path)))
  var path: FilePath = "WHERE.txt", number = 1
  while taken.has(top_name(path)) or theirs.has(top_name(path)) {
    number += 1
    path = "WHERE-{number}.txt"
  }

  path
}

// The name that a path takes up in the library's own folder, whatever its case.
fn top_name(path: Str) -> Text { path.cut('/').0.lower_ascii() }
