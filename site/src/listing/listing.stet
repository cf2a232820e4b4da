// A listing says which files there are, in the library or on a stick.
import json { Json }
import ../sizes { ByteCount }

// Paths end up in scripts that delete files, so none may lead out of the library's folder.
pub type FilePath = Text where stays_inside(it), "must be a path inside the library"

// `modified` is the date just as the listing wrote it, and is empty if it gave none. Only a stick's
// note has `note`, which is its text.
pub data Version { size: ByteCount, modified: Text = "", note: Text? = none }
pub Version is Json

pub type Listing = Map<FilePath, Version>

fn stays_inside(path: Str) -> Bool {
  claim if result { path != "" }

  if path.bytes.any(byte => byte < ' ' or byte == '\\') { return false }
  for name in path.split('/') {
    if name is "" | "." | ".." { return false }
  }

  true
}

// Whether a copy of one version will do for the other. Dates count only if both have one.
pub fn Version.matches(self, other: Version) -> Bool {
  @size == other.size
    and @note == other.note
    and (@modified == other.modified or @modified == "" or other.modified == "")
}

// The path of the folder that something is in, which is empty for the library's own folder.
pub fn folder_of(path: Str) -> Str {
  // It's the nearest of the folders that the path is under.
  claim result == "" or is_under(path, result)
  claim every other: Text {
    other == "" or is_under(path, other) == (other == result or is_under(result, other))
  }

  (folder, some(_)) = path.cut_last('/') else return ""
  folder
}

// Whether a path begins with this folder and a slash.
pub spec fn is_under(path: [u8], folder: [u8]) -> Bool {
  folder.size < path.size and path[..folder.size] == folder and path[folder.size] == '/'
}

pub fn name_of(path: Str) -> Str { path.cut_last('/').1 else path }

// Whether this is a folder with a listed file somewhere inside it, other than the library's own.
pub spec fn is_folder_in(files: Listing, folder: Str) -> Bool {
  folder != "" and any path, _ in files { is_under(path, folder) }
}

// No path is both a file and a folder, so the tree has a place for each of the files.
pub spec fn has_only_files(files: Listing) -> Bool {
  every path, _ in files { not is_folder_in(files, path) }
}

pub fn folders_in(files: Listing) -> Set<Text> {
  claim every folder: Text { result.has(folder) == is_folder_in(files, folder) }

  var folders = Set<Text>()
  for path, _ in files {
    invariant has_all_above(folders)
    invariant every folder in folders { is_folder_in(files, folder) }
    invariant every done, _ in files { _rest.has(done) or has_folders_of(folders, done) }

    add_folders_above(edit folders, path)
  }

  folders
}

spec fn has_folders_of(folders: Set<Text>, path: Str) -> Bool {
  every folder: Text {
    if folder != "" and is_under(path, folder) { folders.has(folder) }
  }
}

spec fn has_all_above(folders: Set<Text>) -> Bool {
  every folder in folders { has_folders_of(folders, folder) }
}

pub fn add_folders_above(edit folders: Set<Text>, path: Str) {
  claim if has_all_above(old folders) { has_folders_of(folders, path) and has_all_above(folders) }
  claim every it in old folders { folders.has(it) }
  claim every it in folders { (old folders).has(it) or (it != "" and is_under(path, it)) }

  var folder = folder_of(path)
  while folder != "" and not folders.has(folder) {
    invariant folder == "" or is_under(path, folder)
    invariant every it: Text {
      folders.has(it) == ((old folders).has(it) or (it.size > folder.size and is_under(path, it)))
    }

    folders.add(folder)
    folder = folder_of(folder)
  }
}

pub fn total_size(files: Listing) -> Int { files.values().sum(version => version.size) }
