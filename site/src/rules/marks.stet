// What the owner has asked of particular folders. Marks go by path, so they outlast a new listing.
import json { Json }
import unicode

pub data Marks {
  skipped: Set<Text> = Set(),
  whole: Set<Text> = Set(),
  // For each folder whose index goes with every piece, the names that make up that index.
  indexes: Map<Text, Text> = Map(),
}

pub Marks is Json

pub const usual_index = "index.*, índice*, indice*, readme*, léeme*, leeme*"

pub fn Marks.set_chosen(edit self, path: Str, is_chosen: Bool) {
  if is_chosen { @skipped.swap_remove(path) } else { @skipped.add(path) }
}

pub fn Marks.set_whole(edit self, path: Str, is_whole: Bool) {
  if is_whole { @whole.add(path) } else { @whole.swap_remove(path) }
}

pub fn Marks.set_index(edit self, path: Str, patterns: Text?) {
  if patterns is some(names) { @indexes[path] = names } else { _ = @indexes.swap_remove(path) }
}

// Whether something that's directly in `folder` is part of its index.
pub fn Marks.is_index(self, folder: Str, name: Str) -> Bool {
  patterns = @indexes.get(folder) else return false
  key = as_compared(name)
  as_compared(patterns).split(',').list().any(pattern => matches(pattern.trim(), key))
}

// An accented letter may be written as one character or as two.
fn as_compared(text: Str) -> Text { unicode.nfc(unicode.lower(text)) }

// In a pattern, a star stands for any run of characters.
fn matches(pattern: Str, name: Str) -> Bool {
  (start, some(after_start)) = pattern.cut('*') else return pattern == name
  parts = after_start.split('*').list()
  var rest = name.strip_prefix(start) else return false
  for part in parts[..parts.size - 1] {
    if part != "" { rest = rest.cut_text(part).1 else return false }
  }

  rest.ends_with(parts[parts.size - 1])
}

expect matches(each("*", "a.b.c", "a*", "*.c", "a**c", "*.*.*", "a.b.c*"), "a.b.c")
expect not matches(each("", "a", "b*", "*.b", "a.b*b.c", "*.*.*.*"), "a.b.c")
