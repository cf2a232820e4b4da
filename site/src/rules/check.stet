// Sorts what's found on a stick into the library's copies and other people's files.
import ../listing/listing { FilePath, Listing, Version }

pub data Check { copies: Listing = Map(), strangers: Listing = Map() }

// `before` is what the stick was known to have.
pub fn Check.new(found: Listing, before: Check, library: Listing) -> Check {
  claim every path: FilePath { result.sorts(path, found.get(path)?.size, before, library) }

  var check = Check {}
  for path, version in found {
    invariant every it: FilePath {
      check.sorts(it, if _rest.has(it) { none } else { found.get(it)?.size }, before, library)
    }

    recorded = before.copies.get(path)
    original = library.get(path) else recorded
    if before.strangers.has(path) or original is none {
      check.strangers[path] = Version { size: version.size }
    } else if recorded is some(it) and it.size == version.size {
      check.copies[path] = it
    } else {
      // A copy's own date says nothing. With the library's, it's out of date once that changes.
      check.copies[path] = Version { size: version.size, modified: original?.modified else "" }
    }
  }

  check
}

// What becomes of a path that's found with this size, or isn't found.
pub spec fn Check.sorts(
  self,
  path: FilePath,
  found: Int?,
  before: Check,
  library: Listing,
) -> Bool {
  size = found else return not @copies.has(path) and not @strangers.has(path)
  if before.strangers.has(path) or not (before.copies.has(path) or library.has(path)) {
    return @strangers.get(path)?.size == size and not @copies.has(path)
  }

  held = @copies.get(path) else return false
  if @strangers.has(path) or held.size != size { return false }
  if before.copies.get(path)?.size == size { return before.copies.get(path) == held }
  if library.get(path) is some(listed) { held.matches(listed) == (listed.size == size) }
}
