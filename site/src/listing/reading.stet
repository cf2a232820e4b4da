// Turns pasted text into a listing, and says which lines it couldn't use.
import ./faults { Fault, Problem }
import ./folder_sizes { FolderLine, shortfalls }
import ./lines
import ./listing { FilePath, Listing, Version, add_folders_above, folder_of, folders_in }

pub data Reading { files: Listing = Map(), problems: List<Problem> = [] }

data SizedLine { line_number: Size, path: Text, version: Version }

pub fn read_listing(text: Str) -> Reading {
  claim listing.has_only_files(result.files)

  all_lines = (text.strip_prefix("\u{feff}") else text).lines()
  is_dir = all_lines.any(line => lines.dir_heading(line) is not none)
  last = all_lines.find_last_where(line => not line.is_blank())
  var reading = Reading {}, found = List<SizedLine>(), folders = List<Text>()
  var sized_folders = List<SizedLine>()
  for index, line in all_lines {
    line_number = index + 1
    match if is_dir {
      lines.read_dir(line, folders.last() else "")
    } else {
      lines.read_plain(line, index == last)
    } {
      :file(path, version) => found.push(SizedLine { line_number, path: tidy(path), version })
      :folder(path, stated) => {
        folders.push(tidy(path))
        if stated is some(version) and not is_dated_in_seconds(version) {
          sized_folders.push(SizedLine { line_number, path: tidy(path), version })
        }
      }
      :faulty(fault) => reading.problems.push(Problem { line_number, fault })
      :filler => {}
    }
  }

  top = shared_top(folders, found)
  var possible_totals = List<SizedLine>()
  for file in take found {
    if file.path != top and reading.add(below(top, file.path), file.version) is some(fault) {
      reading.problems.push(Problem { line_number: file.line_number, fault })
    } else if not is_dir and not is_dated_in_seconds(file.version) {
      possible_totals.push(file)
    }
  }

  totals = take_folder_totals(edit reading.files, top, possible_totals, sized_folders)
  reading.problems.append(shortfalls(totals, reading.files))
  reading.problems.sort_by(problem => problem.line_number)
  for edit problem in reading.problems { problem.text = all_lines[problem.line_number - 1] }
  reading
}

fn Reading.add(edit self, path: Str, version: Version) -> Fault? {
  checked = FilePath.of(path) else return :unsafe_path
  if @files.get(checked) is some(earlier) and earlier != version { return :repeated }
  @files[checked] = version
  none
}

// Tools such as `du` list each folder like a file, which would count its contents twice. This takes
// those out of `files`, and returns them with the lines that were written as folders.
fn take_folder_totals(
  edit files: Listing,
  top: Str,
  as_files: [SizedLine],
  as_folders: [SizedLine],
) -> List<FolderLine> {
  claim listing.has_only_files(files)

  var folders = folders_in(files)
  for line in as_folders { add_folders_above(edit folders, below(top, line.path)) }
  files.retain((path, _) => not folders.has(path))

  totals =
    as_files.filter(line => line.path == top or folders.has(below(top, line.path))) + as_folders
  totals.map(line => FolderLine {
    line_number: line.line_number,
    path: below(top, line.path),
    size: line.version.size,
  })
}

// The page's `find` command dates its lines in seconds. It lists no folders, though a backslash in
// a name can make a file look like one.
fn is_dated_in_seconds(version: Version) -> Bool {
  version.modified.has('.') and version.modified.to_float() is not none
}

// Writes a path as it goes from the library's own folder.
fn below(top: Str, path: Str) -> Str {
  if path == top { return "" }
  path.strip_prefix("{top}/") else path
}

// Writes a path with single forward slashes, and without any "." in it.
fn tidy(path: Str) -> Text {
  slashed = path.replace("\\", "/")
  names = slashed.split('/').list().filter(name => name != "" and name != ".").join("/")
  if slashed.starts_with("/") { "/{names}" } else { names }
}

// Finds the library's own folder in a listing of absolute paths. Relative ones already start there.
fn shared_top(folders: [Text], files: [SizedLine]) -> Text {
  paths = folders.filter(path => is_absolute(path))
    + files
      .filter(file => is_absolute(file.path, date: file.version.modified))
      .map(file => file.path)
  var top: Str = paths.first() else return ""
  for path in paths {
    while top != "" and path != top and not path.starts_with("{top}/") { top = folder_of(top) }
  }

  is_one_file = paths.all(path => path == top)
  if is_one_file { folder_of(top) } else { top }
}

// Where `find` runs, "C:" is a folder like any other.
fn is_absolute(path: Str, date: Str = "") -> Bool {
  first = path.cut('/').0
  path.starts_with("/")
    or (first.size == 2 and first.ends_with(":") and not lines.is_finds_date(date))
}

// Decodes a saved listing. Windows writes UTF-16, with or without a byte-order mark.
pub fn decode(bytes: [u8]) -> Text? {
  if bytes is [0xff, 0xfe, ..] | [_, 0, ..] {
    return Text.from_utf16(bytes.chunks(2).filter_map(pair => pair.le16(0)))
  }

  if bytes.utf8() is some(text) { return Text(text) }

  // A name from `find` may be in an old encoding. A control character in place of what can't be
  // decoded has that line reported, and the others can still be used.
  var decoded = List<Text>()
  for line in bytes.split('\n') {
    if line.utf8() is some(text) {
      decoded.push(text)
    } else {
      marked = line.utf8_lossy().replace("\u{fffd}", "\u{1a}")
      if not lines.has_unusable_name(marked) { return none }
      decoded.push(marked)
    }
  }

  decoded.join("\n")
}
