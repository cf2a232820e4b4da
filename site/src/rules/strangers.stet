// Other people's files on one stick: the room that they take, and the paths that they block.
import unicode
import ../listing/listing { FilePath, Listing, folder_of, folders_in, is_folder_in, total_size }
import ./library { Entry, Library }
import ./stick { Stick }

pub type Strangers {
  pub readonly files: Listing = Map(),
  // This counts their folders too, even those that the library also has.
  pub readonly space: Int = 0,
  pub readonly ignores_case: Bool = false,
  // For each path as the stick compares it, a stranger that's there or is in a folder there.
  by_path: Map<Text, FilePath> = Map(),
  by_folder: Map<Text, FilePath> = Map(),
}
  claim @space >= 0
  claim every path, _ in @files { @by_path.has(as_compared(path, @ignores_case)) }
  claim every folder: Text {
    if is_folder_in(@files, folder) { @by_folder.has(as_compared(folder, @ignores_case)) }
  }

pub const no_strangers = Frozen.of(Strangers {})

pub fn Strangers.new(files: Listing, stick: Stick) -> Strangers {
  claim identical(result.files, files) and result.ignores_case == (stick.format != :exact)
  claim result.space >= files.values().sum(version => stick.space_for_size(version.size))
  claim result.space >= total_size(files)

  ignores_case = stick.format != :exact
  folders = if files.is_empty() {
    []
  } else {
    Library(files).entries.filter(it => not it.is_file())
  }

  firsts = first_in_each_folder(files)
  Strangers {
    files,
    space: files.values().sum(version => stick.space_for_size(version.size))
      + folders.sum(folder => stick.space_for(folder)),
    ignores_case,
    by_path: Map.of(files.keys(), path => (as_compared(path, ignores_case), path)),
    by_folder: Map.of(
      folders_in(files).keys(),
      folder => (as_compared(folder, ignores_case), firsts[folder]),
    ),
  }
}

fn first_in_each_folder(files: Listing) -> Map<Text, FilePath> {
  var firsts = Map<Text, FilePath>()
  for path, _ in files {
    var folder = folder_of(path)
    while folder != "" and not firsts.has(folder) {
      firsts[folder] = path
      folder = folder_of(folder)
    }
  }

  firsts
}

fn as_compared(path: Str, ignores_case: Bool) -> Text {
  if ignores_case { unicode.lower(path) } else { path }
}

pub spec fn Strangers.is_same(self, one: Str, other: Str) -> Bool {
  as_compared(one, @ignores_case) == as_compared(other, @ignores_case)
}

pub fn Strangers.at(self, path: Str) -> FilePath? {
  if @files.is_empty() { none } else { @by_path.get(as_compared(path, @ignores_case)) }
}

// A stranger that a file or a folder would clash with. Two folders can share a path.
pub fn Strangers.in_the_way_of(self, entry: Entry) -> FilePath? {
  claim if result is none {
    every stranger, _ in @files { not @is_same(stranger, entry.path) }
  }

  claim if result is none and entry.is_file() {
    every folder: Text {
      not (is_folder_in(@files, folder) and @is_same(folder, entry.path))
    }
  }

  if @files.is_empty() { return none }
  path = as_compared(entry.path, @ignores_case)
  if @by_path.get(path) is some(stranger) { return stranger }
  if entry.is_file() { @by_folder.get(path) } else { none }
}
