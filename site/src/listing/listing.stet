// A listing says which files there are, in the library or on a stick.
import json { Json }
import ../sizes { ByteCount }

// Paths end up in scripts that delete files, so none may lead out of the library's folder.
pub type FilePath = Text where stays_inside(it), "must be a path inside the library"

// `modified` is the date just as the listing wrote it, and is empty if it gave none.
pub data Version { size: ByteCount, modified: Text = "" }
pub Version is Json

pub type Listing = Map<FilePath, Version>

fn stays_inside(path: Str) -> Bool {
  if path.bytes.any(byte => byte < ' ' or byte == '\\') { return false }
  for name in path.split('/') {
    if name is "" | "." | ".." { return false }
  }

  true
}

// Whether a copy of one version will do for the other. Dates count only if both have one.
pub fn Version.matches(self, other: Version) -> Bool {
  @size == other.size and (@modified == other.modified or @modified == "" or other.modified == "")
}

// The path of the folder that something is in, which is empty for the library's own folder.
pub fn folder_of(path: Str) -> Str {
  (folder, some(_)) = path.cut_last('/') else return ""
  folder
}

pub fn name_of(path: Str) -> Str { path.cut_last('/').1 else path }

// Every folder that has one of these files somewhere inside it, apart from the library's own.
pub fn folders_in(files: Listing) -> Set<Text> {
  var folders = Set<Text>()
  for path, _ in files { add_folders_above(edit folders, path) }
  folders
}

pub fn add_folders_above(edit folders: Set<Text>, path: Str) {
  var folder = folder_of(path)
  while folder != "" and not folders.has(folder) {
    folders.add(folder)
    folder = folder_of(folder)
  }
}

pub fn total_size(files: Listing) -> Int { files.values().sum(version => version.size) }
