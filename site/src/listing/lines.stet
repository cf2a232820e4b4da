// Makes sense of a single line of a pasted listing.
import ../sizes
import ./listing { Version }

pub type Line = file(path: Text, version: Version) | folder(path: Text) | filler | unreadable

// Reads a size and a path. With tabs between them, there may be a date in the middle.
pub fn read_plain(line: Str) -> Line {
  if line.is_blank() { return :filler }
  found = if line.trim().has('\t') { read_columns(line) } else { read_words(line.trim()) }
  (path, version) = found else return :unreadable
  if path == "." or path.ends_with("/") or path.ends_with("\\") { return :folder(path) }
  :file(path, version)
}

fn read_columns(line: Str) -> (Text, Version)? {
  match line.split('\t').list().filter(column => column != "") {
    [size, modified, path] => (path, Version { size: try sizes.parse(size), modified })
    [first, second] => sized(second, first) else sized(first, second)
    else => none
  }
}

fn read_words(line: Str) -> (Text, Version)? {
  (first, rest) = next_word(line)
  (second, after_unit) = next_word(rest)

  // A lone letter is more likely part of a name, as in "500 K and R.pdf".
  may_be_unit = second.size > 1 or second == "B"
  if may_be_unit and sized(after_unit, "{first} {second}") is some(found) { return found }
  sized(rest, first) else read_size_last(line)
}

// Here the size needs its unit, or a line such as "total 48" would pass for a file.
fn read_size_last(line: Str) -> (Text, Version)? {
  if (try line.bytes.last()).is_digit() { return none }
  (before, some(last)) = line.cut_last(' ') else return none
  if sized(before.trim(), last) is some(found) { return found }
  (path, some(number)) = before.cut_last(' ') else return none
  sized(path.trim(), "{number} {last}")
}

fn sized(path: Str, size: Str) -> (Text, Version)? {
  if path.is_empty() { return none }
  (path, Version { size: try sizes.parse(size) })
}

// Returns the folder that a heading of Windows' `dir /s` names, in English or in Spanish.
pub fn dir_heading(line: Str) -> Str? {
  line.trim().strip_prefix("Directory of ") else line.trim().strip_prefix("Directorio de ")
}

const dir_filler: List<Text> = [
  "Volume ", "volumen", "File(s)", "Dir(s)", "Total Files", " archivos", " dirs", ">dir ",
]

// Reads a line of `dir /s` that comes under the heading for `folder`.
pub fn read_dir(line: Str, folder: Str) -> Line {
  if dir_heading(line) is some(path) { return :folder(path) }
  (date, after_date) = next_word(line.trim())
  (time, after_time) = next_word(after_date)
  if not starts_with_digit(date) or not time.has(':') {
    is_filler = line.is_blank() or dir_filler.any(words => line.contains(words))
    return if is_filler { :filler } else { :unreadable }
  }

  (half_of_day, after_clock) = cut_half_of_day(after_time)
  (size_text, name) = next_word(after_clock)
  if size_text is "<DIR>" | "<JUNCTION>" | "<SYMLINKD>" { return :filler }
  size = sizes.parse(size_text) else return :unreadable
  if name.is_empty() or folder.is_empty() { return :unreadable }
  :file("{folder}/{name}", Version { size, modified: "{date} {time}{half_of_day}" })
}

fn cut_half_of_day(text: Str) -> (Str, Str) {
  for mark in ["AM", "PM", "a.m.", "p.m.", "a. m.", "p. m.", "a.\u{a0}m.", "p.\u{a0}m."] {
    if text.strip_prefix(mark) is some(rest) { return (text[..mark.size], rest.trim()) }
  }

  ("", text)
}

fn starts_with_digit(text: Str) -> Bool { text.bytes.first() is some('0'..='9') }

fn next_word(text: Str) -> (Str, Str) {
  (word, rest) = text.cut(' ')
  (word, (rest else "").trim())
}
