// Checks the size on a folder's line against what's listed inside it.
import ../sizes { ByteCount }
import ./faults { Problem }
import ./listing { Listing, folder_of }

// The path is empty for the library's own folder.
pub data FolderLine { line_number: Size, path: Text, size: ByteCount }

pub fn shortfalls(folders: [FolderLine], files: Listing) -> List<Problem> {
  if folders.is_empty() { return [] }
  inside = sizes_inside(folders, files)
  folders.filter_map(folder => {
    missing = folder.size - (inside.get(folder.path) else 0)

    // Less than this could be `du`'s rounding, or the room that the folder itself takes.
    if missing * 10 <= folder.size or missing <= 1_000_000 { return none }
    Problem { line_number: folder.line_number, fault: :unaccounted(folder.path, missing) }
  })
}

// Adds up what's directly inside each folder that has a line. A subfolder with no line counts by
// its contents, so each size goes to the nearest folder above it that has one.
fn sizes_inside(folders: [FolderLine], files: Listing) -> Map<Text, Int> {
  var stated = Map<Text, Int>(), inside = Map<Text, Int>()
  for folder in folders {
    if not stated.has(folder.path) { stated[folder.path] = folder.size }
  }

  for path, version in files {
    inside.get_or_insert(nearest_above(path, stated), 0) += version.size
  }

  for path, size in stated {
    if path != "" { inside.get_or_insert(nearest_above(path, stated), 0) += size }
  }

  inside
}

fn nearest_above(path: Str, stated: Map<Text, Int>) -> Str {
  var folder = folder_of(path)
  while folder != "" and not stated.has(folder) { folder = folder_of(folder) }
  folder
}
