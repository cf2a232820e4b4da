// The library as a tree of folders and files.
import unicode
import ../listing/listing {
  Listing, Version, folder_of, folders_in, has_only_files, is_folder_in, is_under, name_of,
}

part proofs/library

pub data Entry {
  path: Text,
  parent: Size,
  depth: Size,
  // A folder has no version.
  version: Version?,
  // A folder's size is that of its table of names, and leaves out what's in it.
  size: Size,
}

pub fn Entry.is_file(self) -> Bool { @version is not none }

spec fn Entry.has_listed_size(self) -> Bool {
  if @version is some(listed) { @size == listed.size }
}

pub fn Entry.name(self) -> Str {
  if @path == "" { "Library" } else { name_of(@path) }
}

// An entry is known by its position. The library's own folder comes first, and is its own parent.
pub const root = 0

pub type Library {
  pub readonly entries: List<Entry>,
  pub readonly children: List<List<Size>>,
  positions: Map<Text, Size>,
}
  claim @entries.size > 0 and @children.size == @entries.size and @entries[root].parent == root
  claim every at in 1..@entries.size {
    @entries[at].parent < at and @children[@entries[at].parent].has(at)
  }
  claim every at, inside in @children {
    every child in inside {
      root < child < @entries.size and @entries[child].parent == at
    }
  }
  // Each entry is directly under the folder that its path names.
  claim @entries[root].path == "" and not @entries[root].is_file()
  claim every entry in @entries {
    @entries[entry.parent].path == folder_of(entry.path) and not @entries[entry.parent].is_file()
  }
  claim every entry in @entries { entry.has_listed_size() }
  // Each path has just one position.
  claim every at, entry in @entries { @positions.get(entry.path) == at }
  claim every path, at in @positions { at < @entries.size and @entries[at].path == path }

// The paths that are directly inside each folder.
type Contents = Map<Text, List<Text>>

pub fn Library.new(files: Listing) -> Library {
  // Each listed file is in the tree with its size and date, unless the listing makes it a folder.
  claim every path, version in files {
    is_folder_in(files, path) or result.version_of(path) == version
  }

  // The tree has nothing else, but for the folders that those are in.
  claim every entry in result.entries { is_listed(entry, files) }
  claim if has_only_files(files) { result.is_tree_of(files) }

  contents = contents_by_folder(files)
  size = table_size(contents.get("") else [])
  top = Entry { path: "", parent: root, depth: 0, version: none, size }
  var library = Library {
    entries: [top],
    children: [[]],
    positions: Map.of([root], at => ("", at)),
  }

  var folder: Size = root
  while folder < library.entries.size {
    invariant every at in 0..folder { library.has_contents(library.entries[at].path, files) }

    library.add_contents(folder, files, contents)
    folder += 1
  }

  prove every path, version in files {
    is_folder_in(files, path) or library.version_of(path) == version
  } by {
    reaches(library, files, path)
    prove path != ""
  }

  library
}

pub spec fn Library.version_of(self, path: Str) -> Version? {
  @entries[try @positions.get(path)].version
}

pub spec fn Library.is_tree_of(self, files: Listing) -> Bool {
  every path: Text { @version_of(path) == files.get(path) }
}

spec fn is_listed(entry: Entry, files: Listing) -> Bool {
  if entry.path == "" or is_folder_in(files, entry.path) { return not entry.is_file() }
  entry.is_file() and files.get(entry.path) == entry.version
}

fn contents_by_folder(files: Listing) -> Contents {
  claim groups(result, files)

  folders = folders_in(files).keys()
  var contents: Contents = Map.of(folders, folder => (folder, []))
  for done, path in folders {
    invariant has_only_listed(contents, files) and every it in folders { contents.has(it) }
    invariant every it in folders[..done] { is_grouped(contents, it) }

    contents.get_or_insert(folder_of(path), []).push(path)
  }

  for path, _ in files {
    invariant has_only_listed(contents, files)
    invariant every it in folders { contents.has(it) and is_grouped(contents, it) }
    invariant every it, _ in files { _rest.has(it) or is_grouped(contents, it) }

    contents.get_or_insert(folder_of(path), []).push(path)
  }

  contents
}

fn Library.add_contents(edit self, parent: Size, files: Listing, contents: Contents) {
  proved require groups(contents, files) and parent < @entries.size
  proved require every entry in @entries { is_listed(entry, files) }
  claim every entry in @entries { is_listed(entry, files) }
  claim @keeps(old self) and @has_contents(@entries[parent].path, files)

  paths = contents.get(@entries[parent].path) else return
  depth = @entries[parent].depth + 1

  // Folders come before files, and each kind is in the order of its names.
  in_order = paths.map(it => (not contents.has(it), unicode.lower(name_of(it)), it)).sorted()
  prove every it in in_order { paths.has(it.2) }
  prove every it in paths {
    any sorted in in_order { sorted.2 == it }
  }

  for done, (_, _, path) in in_order {
    invariant every it in in_order[..done] { @positions.has(it.2) }

    // A path comes twice if it's listed as a file and is a folder too.
    if @positions.has(path) { continue }
    prove path != "" and is_path_in(files, path)
    prove contents.has(path) == is_folder_in(files, path)
    version: Version? = if contents.has(path) { none } else { files.get(path) }
    size = version?.size else table_size(contents.get(path) else [])
    @add(Entry { path, parent, depth, version, size })
  }
}

fn Library.add(edit self, take entry: Entry) {
  proved require entry.parent < @entries.size and not @positions.has(entry.path)
  proved require @entries[entry.parent].path == folder_of(entry.path)
  proved require not @entries[entry.parent].is_file() and entry.has_listed_size()
  claim identical(@entries, old @entries + [old entry])
  claim every path: Text {
    @positions.has(path) == ((old @positions).has(path) or path == old entry.path)
  }

  @children[entry.parent].push(@entries.size)
  @children.push([])
  @positions[entry.path] = @entries.size
  @entries.push(entry)
}

// FAT keeps names in slots of 32 bytes, 13 characters to a slot. This errs on the large side.
fn table_size(paths: [Text]) -> Size { 32 * (2 + paths.sum(path => 3 + name_of(path).size / 13)) }

pub fn Library.find(self, path: Str) -> Size? {
  claim every at, entry in @entries { (result == at) == (entry.path == path) }

  @positions.get(path)
}

// The folders that an entry is in, from the nearest up to the library's own.
pub fn Library.folders_above(self, entry: Size) -> List<Size> {
  var folders = List<Size>(), at = entry
  while at != root {
    at = @entries[at].parent
    folders.push(at)
  }

  folders
}

// An entry and what's inside it, going only into what's wanted.
pub fn Library.branch(self, top: Size, is_wanted: fn(Size) -> Bool) -> List<Size> {
  var found: List<Size> = [top], next = 0
  while next < found.size {
    found.extend(@children[found[next]].filter(child => is_wanted(child)))
    next += 1
  }

  found
}

// Gives each entry the sum of `amount` over itself and all that's inside it.
pub fn Library.totals(self, amount: fn(Size) -> Int) -> List<Int> {
  var totals = List.filled_by(@entries.size, at => amount(at))
  for at in reverse 1..@entries.size { totals[@entries[at].parent] += totals[at] }
  totals
}

// Says of each entry whether it's a file that counts, or has one anywhere inside it.
pub fn Library.branches_with(self, counts: fn(Size) -> Bool) -> List<Bool> {
  claim result.size == @entries.size
  claim every at in 0..@entries.size { result[at] == @has_file_in(at, counts) }

  var has_any = List.filled_by(@entries.size, at => @entries[at].is_file() and counts(at))
  for at in reverse 1..@entries.size {
    invariant has_any.size == @entries.size
    invariant every it in 0..@entries.size {
      (if has_any[it] { @has_file_in(it, counts) })
        and (if @entries[it].is_file() and counts(it) { has_any[it] })
        and if it > at and has_any[it] { has_any[@entries[it].parent] }
    }

    proof within_its_folder(self, at)
    if has_any[at] { has_any[@entries[at].parent] = true }
  }

  prove every file in 0..@entries.size {
    every at in 0..@entries.size {
      if has_any[file] and @is_within(file, at) { has_any[at] }
    }
  } by {
    spreads_upward(self, has_any, file)
  }

  has_any
}

pub spec fn Library.has_file_in(self, branch: Size, counts: fn(Size) -> Bool) -> Bool {
  any file in 0..@entries.size {
    @entries[file].is_file() and counts(file) and @is_within(file, branch)
  }
}

// Whether `entry` is `folder`, or is anywhere inside it.
pub spec fn Library.is_within(self, entry: Int, folder: Int) -> Bool {
  claim if result { folder <= entry }
  decreases max(entry, 0)

  entry == folder or (0 < entry < @entries.size and @is_within(@entries[entry].parent, folder))
}

// The rules about marks speak of positions. This shows that they mean the same of paths.
pub proof fn within_goes_by_path(library: Library, entry: Size, folder: Size) {
  require entry < library.entries.size and folder < library.entries.size

  (inner, outer) = (library.entries[entry].path, library.entries[folder].path)
  claim library.is_within(entry, folder)
    == (outer == "" or inner == outer or is_under(inner, outer))

  decreases entry

  if entry != root {
    within_goes_by_path(library, library.entries[entry].parent, folder)
  }
}
