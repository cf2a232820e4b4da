// Turns pasted text into a listing, and says which lines it couldn't use.
import ./faults { Fault }
import ./lines
import ./listing { FilePath, Listing, Version, folder_of, folders_in }

pub data Problem { key line_number: Size, fault: Fault }
pub data Reading { files: Listing = Map(), problems: List<Problem> = [] }

data FileLine { line_number: Size, path: Text, version: Version }

pub fn read_listing(text: Str) -> Reading {
  all_lines = (text.strip_prefix("\u{feff}") else text).lines()
  is_dir = all_lines.any(line => lines.dir_heading(line) is not none)
  var reading = Reading {}, found = List<FileLine>(), folders = List<Text>()
  for index, line in all_lines {
    line_number = index + 1
    match if is_dir {
      lines.read_dir(line, folders.last() else "")
    } else {
      lines.read_plain(line)
    } {
      :file(path, version) => found.push(FileLine { line_number, path: tidy(path), version })
      :folder(path) => folders.push(tidy(path))
      :faulty(fault) => reading.problems.push(Problem { line_number, fault })
      :filler => {}
    }
  }

  top = shared_top(folders, found)
  for file in found {
    if file.path == top { continue }
    fault = reading.add(file.path.strip_prefix("{top}/") else file.path, file.version) else continue
    reading.problems.push(Problem { line_number: file.line_number, fault })
  }

  drop_folder_totals(edit reading.files)
  reading.problems.sort_by(problem => problem.line_number)
  reading
}

fn Reading.add(edit self, path: Str, version: Version) -> Fault? {
  checked = FilePath.of(path.strip_prefix("/") else path) else return :unsafe_path
  if @files.get(checked) is some(earlier) and earlier != version { return :repeated }
  @files[checked] = version
  none
}

// Tools such as `du` list each folder like a file, which would count its contents twice.
fn drop_folder_totals(edit files: Listing) {
  folders = folders_in(files)
  files.retain((path, _) => not folders.has(path))
}

// Writes a path with single forward slashes, and without any "." in it.
fn tidy(path: Str) -> Text {
  slashed = path.replace("\\", "/")
  names = slashed.split('/').list().filter(name => name != "" and name != ".").join("/")
  if slashed.starts_with("/") { "/{names}" } else { names }
}

// Finds the library's own folder in a listing of absolute paths. Relative ones already start there.
fn shared_top(folders: [Text], files: [FileLine]) -> Text {
  paths = (folders + files.map(file => file.path)).filter(path => is_absolute(path))
  var top: Str = paths.first() else return ""
  for path in paths {
    while top != "" and path != top and not path.starts_with("{top}/") { top = folder_of(top) }
  }

  is_one_file = paths.all(path => path == top)
  if is_one_file { folder_of(top) } else { top }
}

fn is_absolute(path: Str) -> Bool {
  first = path.cut('/').0
  path.starts_with("/") or (first.size == 2 and first.ends_with(":"))
}

// Decodes a saved listing. Windows writes UTF-16, with or without a byte-order mark.
pub fn decode(bytes: [u8]) -> Text? {
  if bytes is [0xff, 0xfe, ..] | [_, 0, ..] {
    return Text.from_utf16(bytes.chunks(2).filter_map(pair => pair.le16(0)))
  }

  Text(try bytes.utf8())
}
