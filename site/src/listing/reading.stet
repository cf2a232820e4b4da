// Turns pasted text into a listing, and says which lines it couldn't use.
import ./dates { is_from_find, is_in_seconds }
import ./faults { Fault, Problem }
import ./folder_sizes { FolderLine, shortfalls }
import ./lines { Line }
import ./listing { FilePath, Listing, Version, add_folders_above, folder_of, folders_in }

pub data Reading { files: Listing = Map(), problems: List<Problem> = [] }

pub fn read_listing(text: Str) -> Reading {
  claim listing.has_only_files(result.files)

  all_lines = (text.strip_prefix("\u{feff}") else text).lines()
  is_dir = all_lines.any(line => lines.dir_heading(line) is not none)
  sorted = if is_dir { sort_dir_lines(all_lines) } else { sort_plain_lines(all_lines) }
  top = shared_top(sorted.folders, sorted.files)

  var reading = Reading { problems: sorted.problems }
  suspects = reading.add_files(top, take sorted.files)
  totals = take_folder_totals(edit reading.files, top, suspects, sorted.folder_totals)
  reading.problems.append(shortfalls(totals, reading.files))

  reading.problems.sort_by(problem => problem.line_number)
  for edit problem in reading.problems { problem.text = all_lines[problem.line_number - 1] }
  reading
}

// `may_be_total` says whether the tool that wrote the line could have meant a folder's total by it.
data SizedLine { line_number: Size, path: Text, version: Version, may_be_total: Bool }

// A listing's lines, by what each is written as. The paths are tidy, but may still be absolute.
data SortedLines {
  // `dir /s` gives no size for a folder.
  can_have_totals: Bool,
  files: List<SizedLine> = [],
  folders: List<Text> = [],
  // Those of the folders' lines that give a total.
  folder_totals: List<SizedLine> = [],
  problems: List<Problem> = [],
}

fn sort_dir_lines(all_lines: [Str]) -> SortedLines {
  var sorted = SortedLines { can_have_totals: false }
  for index, line in all_lines {
    found = lines.read_dir(line, sorted.folders.last() else "")
    sorted.add(index + 1, found)
  }

  sorted
}

fn sort_plain_lines(all_lines: [Str]) -> SortedLines {
  last = all_lines.find_last_where(line => not line.is_blank())
  var sorted = SortedLines { can_have_totals: true }
  for index, line in all_lines {
    found = if index == last { lines.read_last_plain(line) } else { lines.read_plain(line) }
    sorted.add(index + 1, found)
  }

  sorted
}

fn SortedLines.add(edit self, line_number: Size, take line: Line) {
  match take line {
    :file(path, version) => @files.push(@sized(line_number, path, version))
    :folder(path, stated) => {
      @folders.push(tidy(path))
      sized = @sized(line_number, path, stated else return)
      if sized.may_be_total { @folder_totals.push(sized) }
    }
    :faulty(fault) => @problems.push(Problem { line_number, fault })
    :filler => {}
  }
}

fn SortedLines.sized(self, line_number: Size, path: Str, take version: Version) -> SizedLine {
  may_be_total = @can_have_totals and not is_in_seconds(version.modified)
  SizedLine { line_number, path: tidy(path), version, may_be_total }
}

// Adds or reports each file, and returns the lines that may yet turn out to be a folder's total. A
// line for `top`, which is the library's own folder, gives no file.
fn Reading.add_files(edit self, top: Str, take found: List<SizedLine>) -> List<SizedLine> {
  var suspects = List<SizedLine>()
  for file in take found {
    if file.path != top and @add(below(top, file.path), file.version) is some(fault) {
      @problems.push(Problem { line_number: file.line_number, fault })
    } else if file.may_be_total {
      suspects.push(file)
    }
  }

  suspects
}

fn Reading.add(edit self, path: Str, version: Version) -> Fault? {
  checked = FilePath.of(path) else return :unsafe_path
  if @files.get(checked) is some(earlier) and earlier != version { return :repeated }
  @files[checked] = version
  none
}

// Tools such as `du` list each folder like a file, which would count its contents twice. This takes
// those out of `files`, and returns them with the lines that were written as folders.
fn take_folder_totals(
  edit files: Listing,
  top: Str,
  as_files: [SizedLine],
  as_folders: [SizedLine],
) -> List<FolderLine> {
  claim listing.has_only_files(files)

  var folders = folders_in(files)
  for line in as_folders { add_folders_above(edit folders, below(top, line.path)) }
  files.retain((path, _) => not folders.has(path))

  totals =
    as_files.filter(line => line.path == top or folders.has(below(top, line.path))) + as_folders
  totals.map(line => FolderLine {
    line_number: line.line_number,
    path: below(top, line.path),
    size: line.version.size,
  })
}

// Writes a path as it goes from the library's own folder.
fn below(top: Str, path: Str) -> Str {
  if path == top { return "" }
  path.strip_prefix("{top}/") else path
}

// Writes a path with single forward slashes, and without any "." in it.
fn tidy(path: Str) -> Text {
  slashed = path.replace("\\", "/")
  names = slashed.split('/').list().filter(name => name != "" and name != ".").join("/")
  if slashed.starts_with("/") { "/{names}" } else { names }
}

// Finds the library's own folder in a listing of absolute paths. Relative ones already start there.
fn shared_top(folders: [Text], files: [SizedLine]) -> Text {
  paths = folders.filter(path => is_absolute(path))
    + files
      .filter(file => is_absolute(file.path, date: file.version.modified))
      .map(file => file.path)
  var top: Str = paths.first() else return ""
  for path in paths {
    while top != "" and path != top and not path.starts_with("{top}/") { top = folder_of(top) }
  }

  is_one_file = paths.all(path => path == top)
  if is_one_file { folder_of(top) } else { top }
}

// Where `find` runs, "C:" is a folder like any other.
fn is_absolute(path: Str, date: Str = "") -> Bool {
  first = path.cut('/').0
  path.starts_with("/") or (first.size == 2 and first.ends_with(":") and not is_from_find(date))
}

// Decodes a saved listing. Windows writes UTF-16, with or without a byte-order mark.
pub fn decode(bytes: [u8]) -> Text? {
  if bytes is [0xff, 0xfe, ..] | [_, 0, ..] {
    return Text.from_utf16(bytes.chunks(2).filter_map(pair => pair.le16(0)))
  }

  if bytes.utf8() is some(text) { return Text(text) }

  // A name from `find` may be in an old encoding. A control character in place of what can't be
  // decoded has that line reported, and the others can still be used.
  var decoded = List<Text>()
  for line in bytes.split('\n') {
    if line.utf8() is some(text) {
      decoded.push(text)
    } else {
      marked = line.utf8_lossy().replace("\u{fffd}", "\u{1a}")
      if not lines.has_unusable_name(marked) { return none }
      decoded.push(marked)
    }
  }

  decoded.join("\n")
}
