// Sorts what's found on a stick into the library's copies and other people's files.
import ../listing/listing { FilePath, Listing, Version }
import ./notes { Note }

pub data Check { copies: Listing = Map(), strangers: Listing = Map() }

// `before` is what the stick was known to have, and `note` is the one that's planned for it.
pub fn Check.new(found: Listing, before: Check, library: Listing, note: Note? = none) -> Check {
  claim every path: FilePath {
    result.sorts(path, found.get(path)?.size, before, library, note)
  }

  var check = Check {}
  for path, version in found {
    invariant every it: FilePath {
      check.sorts(it, if _rest.has(it) { none } else { found.get(it)?.size }, before, library, note)
    }

    recorded = before.copies.get(path)
    original = library.get(path) else as_note(note, path, version.size) else recorded
    if before.strangers.has(path) or original is none {
      check.strangers[path] = Version { size: version.size, note: none }
    } else if recorded is some(it) and it.size == version.size {
      check.copies[path] = it
    } else {
      // A copy's own date says nothing. With the library's, it's out of date once that changes.
      check.copies[path] = Version {
        size: version.size,
        modified: original?.modified else "",
        note: original?.note,
      }
    }
  }

  check
}

// Whether a check found just a stick's planned files and its known strangers, each at its size.
pub fn is_clean(found: Listing, planned: Listing, strangers: Listing) -> Bool {
  claim result == every path: FilePath {
    found.get(path)?.size == (planned.get(path) else strangers.get(path))?.size
  }

  found.all((path, it) => it.size == (planned.get(path) else strangers.get(path))?.size)
    and planned.all((path, _) => found.has(path))
    and strangers.all((path, _) => found.has(path))
}

// A file of another size may be someone's own, though it has the note's name.
fn as_note(note: Note?, path: Str, size: Int) -> Version? {
  if note is some(it) and it.path == path and it.text.size == size { it.version() } else { none }
}

// What becomes of a path that's found with this size, or isn't found.
pub spec fn Check.sorts(
  self,
  path: FilePath,
  found: Int?,
  before: Check,
  library: Listing,
  note: Note?,
) -> Bool {
  size = found else return not @copies.has(path) and not @strangers.has(path)
  is_note = note?.path == path and note?.text.size == size
  if before.strangers.has(path) or not (before.copies.has(path) or library.has(path) or is_note) {
    return @strangers.get(path)?.size == size and not @copies.has(path)
  }

  held = @copies.get(path) else return false
  if @strangers.has(path) or held.size != size { return false }
  if before.copies.get(path)?.size == size { return before.copies.get(path) == held }
  if library.get(path) is some(listed) { return held.matches(listed) == (listed.size == size) }
  if is_note { held.note == note?.text }
}
