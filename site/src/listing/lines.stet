// Makes sense of a single line of a pasted listing.
import ../sizes { form_of }
import ./dates { is_from_find }
import ./faults { Fault }
import ./listing { Version }

pub type Line =
  | file(path: Text, version: Version)
  | folder(path: Text, version: Version?)
  | filler
  | faulty(Fault)

// Reads a size and a path. With tabs between them, there may be a date in the middle.
//
// The form of the line settles which part is the size, and only then is that read. So a size that's
// refused can't be tried again as part of a name.
pub fn read_plain(line: Str) -> Line {
  if line.is_blank() { return :filler }
  if has_unusable_name(line) { return :faulty(:unusable_name) }
  if line.trim().has('\t') { read_columns(line) } else { read_words(line.trim()) }
}

// `du -c` ends with the total of all its lines, which would pass for a file.
pub fn read_last_plain(line: Str) -> Line {
  found = read_plain(line)
  if found is :file("total", Version { modified: "", .. }) { :faulty(:grand_total) } else { found }
}

// From `find`, a backslash or a tab is part of a name. Taken for a separator, it could turn one
// file into another. No stick can store the other control characters either.
pub fn has_unusable_name(line: Str) -> Bool {
  (_, some(after_size)) = line.cut('\t') else return false
  (date, some(path)) = after_size.cut('\t') else return false
  path.bytes.any(byte => byte < ' ' or byte == '\\') and is_from_find(date)
}

fn read_columns(line: Str) -> Line {
  columns = line.split('\t').list()
  if columns[1..columns.size - 1].any(sizes.is_unit) { return :faulty(:lone_unit) }

  // Spaces between tabs are only padding, though `find` may list a name that has nothing else.
  keeps_blanks = columns is [_, date, _] and is_from_find(date)
  match columns.filter(column => keeps_blanks or not column.is_blank()) {
    [size, modified, path] => sized(path, size, modified: modified)
    [size, path] if is_size_first(size, path) => sized(path, size)
    [path, size] => sized(path.trim(), size)
    else => :faulty(:unreadable)
  }
}

fn is_size_first(first: Str, second: Str) -> Bool {
  match form_of(first) {
    :with_unit => true
    // Beside "2 MB", a number such as "3.11" is a name.
    :bare_number => form_of(second) != :with_unit or sizes.parse(first) is not none
    :other => false
  }
}

fn read_words(line: Str) -> Line {
  if starts_with_spaced_number(line) { return :faulty(:spaced_number) }
  (size, path) = cut_size_first(line)
  if form_of(size) == :with_unit { return sized(path, size) }
  (name, last_size) = cut_size_last(line) else return sized(path, size)
  if form_of(size) != :bare_number { return sized(name, last_size) }

  // A tab alone wouldn't mend an unclear size, so that's pointed out first.
  :faulty(if sizes.is_unclear(last_size) { :unclear_size } else { :two_sizes })
}

// "1 250" may be 1250, or the size 1 and the start of a name.
fn starts_with_spaced_number(line: Str) -> Bool {
  (first, rest) = next_word(line)
  (second, _) = next_word(rest)
  first.size <= 3 and second.size == 3 and "{first}{second}".bytes.all(byte => byte.is_digit())
}

// Cuts off a line's first word, together with the second if that's its unit.
fn cut_size_first(line: Str) -> (Text, Str) {
  (first, rest) = next_word(line)
  (second, after_unit) = next_word(rest)
  both = "{first} {second}"

  // A lone letter is more likely part of a name, as in "500 K and R.pdf". In "7 MB", nothing else
  // could be the name.
  is_name =
    (second.size == 1 and second != "B") or (after_unit == "" and sizes.parse(both) is not none)
  if form_of(both) == :with_unit and not is_name { (both, after_unit) } else { (first, rest) }
}

// Here the size needs its unit, or a line such as "total 48" would pass for a file.
fn cut_size_last(line: Str) -> (Str, Text)? {
  (before, some(last)) = line.cut_last(' ') else return none
  if form_of(last) == :with_unit { return (before.trim(), last) }
  (path, some(number)) = before.trim().cut_last(' ') else return none
  both = "{number} {last}"
  if form_of(both) == :with_unit { (path.trim(), both) } else { none }
}

fn sized(path: Str, size_text: Str, modified: Str = "") -> Line {
  size = sizes.parse(size_text) else return :faulty(why_refused(size_text))
  if path.is_empty() { return :faulty(:unreadable) }
  version = Version { size, modified }
  if path == "." or path.ends_with("/") or path.ends_with("\\") { return :folder(path, version) }
  :file(path, version)
}

fn why_refused(size: Str) -> Fault {
  if sizes.is_unclear(size) { return :unclear_size }
  if form_of(size) == :with_unit { :impossible_size } else { :unreadable }
}

// Returns the folder that a heading of Windows' `dir /s` names, in English or in Spanish.
pub fn dir_heading(line: Str) -> Str? {
  words = line.trim()
  path = try (words.strip_prefix("Directory of ") else words.strip_prefix("Directorio de "))

  // It starts at a drive or a server, as a file called "Directory of firms.pdf" doesn't.
  if path.bytes is [_, ':', '\\', ..] | ['\\', '\\', ..] { path } else { none }
}

const dir_filler: List<Text> = [
  "Volume ", "volumen", "File(s)", "Dir(s)", "Total Files", " archivos", " dirs", ">dir ",
]

// Reads a line of `dir /s` that comes under the heading for `folder`.
pub fn read_dir(line: Str, folder: Str) -> Line {
  if dir_heading(line) is some(path) { return :folder(path, none) }
  (date, after_date) = next_word(line.trim())
  (time, after_time) = next_word(after_date)
  if not starts_with_digit(date) or not time.has(':') {
    is_filler = line.is_blank() or dir_filler.any(words => line.contains(words))
    return if is_filler { :filler } else { :faulty(:unreadable) }
  }

  (half_of_day, after_clock) = cut_half_of_day(after_time)

  // One space follows the size, and any more are the start of the name.
  (size_text, after_size) = after_clock.cut(' ')
  name = after_size else ""
  if size_text is "<DIR>" | "<JUNCTION>" | "<SYMLINKD>" { return :filler }
  size = sizes.parse(size_text) else return :faulty(:unreadable)
  if name.is_empty() or folder.is_empty() { return :faulty(:unreadable) }
  :file("{folder}/{name}", Version { size, modified: "{date} {time}{half_of_day}" })
}

fn cut_half_of_day(text: Str) -> (Str, Str) {
  for mark in ["AM", "PM", "a.m.", "p.m.", "a. m.", "p. m.", "a.\u{a0}m.", "p.\u{a0}m."] {
    if text.strip_prefix(mark) is some(rest) { return (text[..mark.size], rest.trim()) }
  }

  ("", text)
}

fn starts_with_digit(text: Str) -> Bool { text.bytes.first() is some('0'..='9') }

fn next_word(text: Str) -> (Str, Str) {
  (word, rest) = text.cut(' ')
  (word, (rest else "").trim())
}
