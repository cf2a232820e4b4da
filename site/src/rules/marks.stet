// What the owner has asked of particular folders. Marks go by path, so they outlast a new listing.
import json { Json }
import unicode
import ../listing/listing { Listing, folders_in, is_folder_in }

pub data Marks {
  skipped: Set<Text> = Set(),
  whole: Set<Text> = Set(),
  // For each folder whose index goes with every piece, the names that make up that index.
  indexes: Map<Text, Text> = Map(),
}

pub Marks is Json

pub const usual_index = "index.*, índice*, indice*, readme*, léeme*, leeme*"

pub fn Marks.set_chosen(edit self, path: Str, is_chosen: Bool) {
  if is_chosen { @skipped.swap_remove(path) } else { @skipped.add(path) }
}

pub fn Marks.set_whole(edit self, path: Str, is_whole: Bool) {
  if is_whole { @whole.add(path) } else { @whole.swap_remove(path) }
}

pub fn Marks.set_index(edit self, path: Str, patterns: Text?) {
  if patterns is some(names) { @indexes[path] = names } else { _ = @indexes.swap_remove(path) }
}

pub type Kind = whole | index | skip
pub data Mark { path: Text, kind: Kind }

pub spec fn Marks.has(self, mark: Mark) -> Bool {
  match mark.kind {
    :whole => @whole.has(mark.path)
    :index => @indexes.has(mark.path)
    :skip => @skipped.has(mark.path)
  }
}

pub fn Marks.forget(edit self, mark: Mark) {
  claim every other: Mark { @has(other) == (other != mark and (old self).has(other)) }

  match mark.kind {
    :whole => @set_whole(mark.path, false)
    :index => @set_index(mark.path, none)
    :skip => @set_chosen(mark.path, true)
  }
}

// The marks that have nothing to apply to in this listing, in the order of their paths.
pub fn Marks.lost_in(self, files: Listing) -> List<Mark> {
  claim every mark: Mark {
    result.has(mark) == (@has(mark) and not applies(mark, files))
  }

  folders = folders_in(files)
  lost = @all().filter(mark => {
    is_folder = mark.path == "" or folders.has(mark.path)
    not is_folder and not (mark.kind == :skip and files.has(mark.path))
  })

  lost.sorted_by(mark => mark.path[..])
}

fn Marks.all(self) -> List<Mark> {
  claim every mark: Mark { result.has(mark) == @has(mark) }

  @whole.keys().map(path => Mark { path, kind: :whole })
    + @indexes.keys().map(path => Mark { path, kind: :index })
    + @skipped.keys().map(path => Mark { path, kind: :skip })
}

// Any mark can be on a folder, but a file can only be skipped.
spec fn applies(mark: Mark, files: Listing) -> Bool {
  mark.path == "" or is_folder_in(files, mark.path) or (mark.kind == :skip and files.has(mark.path))
}

// Whether something that's directly in `folder` is part of its index.
pub fn Marks.is_index(self, folder: Str, name: Str) -> Bool {
  patterns = @indexes.get(folder) else return false
  key = as_compared(name)
  as_compared(patterns).split(',').list().any(pattern => matches(pattern.trim(), key))
}

// An accented letter may be written as one character or as two.
fn as_compared(text: Str) -> Text { unicode.nfc(unicode.lower(text)) }

// In a pattern, a star stands for any run of characters.
fn matches(pattern: Str, name: Str) -> Bool {
  (start, some(after_start)) = pattern.cut('*') else return pattern == name
  parts = after_start.split('*').list()
  var rest = name.strip_prefix(start) else return false
  for part in parts[..parts.size - 1] {
    if part != "" { rest = rest.cut_text(part).1 else return false }
  }

  rest.ends_with(parts[parts.size - 1])
}

expect matches(each("*", "a.b.c", "a*", "*.c", "a**c", "*.*.*", "a.b.c*"), "a.b.c")
expect not matches(each("", "a", "b*", "*.b", "a.b*b.c", "*.*.*.*"), "a.b.c")
