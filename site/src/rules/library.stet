// The library as a tree of folders and files.
import unicode
import ../listing/listing { Listing, Version, folder_of, folders_in, name_of }

pub data Entry {
  path: Text,
  parent: Size,
  depth: Size,
  // A folder has no version.
  version: Version?,
  // A folder's size is that of its table of names, and leaves out what's in it.
  size: Size,
  // Whether Windows' file systems can store the name beside those of its neighbors.
  has_portable_name: Bool,
}

pub fn Entry.is_file(self) -> Bool { @version is not none }

pub fn Entry.name(self) -> Str {
  if @path == "" { "Library" } else { name_of(@path) }
}

// An entry is known by its position. The library's own folder comes first, and is its own parent.
pub const root = 0

pub type Library {
  pub readonly entries: List<Entry>,
  pub readonly children: List<List<Size>>,
  positions: Map<Text, Size>,
}
  claim @entries.size > 0 and @children.size == @entries.size and @entries[root].parent == root
  claim every at in 1..@entries.size {
    @entries[at].parent < at and @children[@entries[at].parent].has(at)
  }

pub fn Library.new(files: Listing) -> Library {
  var contents = Map<Text, List<Text>>()
  for path in folders_in(files) { contents.get_or_insert(folder_of(path), []).push(path) }
  for path, _ in files { contents.get_or_insert(folder_of(path), []).push(path) }

  size = table_size(contents.get("") else [])
  top = Entry { path: "", parent: root, depth: 0, version: none, size, has_portable_name: true }
  var library = Library {
    entries: [top],
    children: [[]],
    positions: Map.of([root], at => ("", at)),
  }

  var folder: Size = root
  while folder < library.entries.size {
    library.add_contents(folder, files, contents)
    folder += 1
  }

  library
}

fn Library.add_contents(edit self, parent: Size, files: Listing, contents: Map<Text, List<Text>>) {
  paths = contents.get(@entries[parent].path) else return
  depth = @entries[parent].depth + 1
  var taken = Set<Text>()

  // Folders come before files, and each kind is in the order of its names.
  for (_, name, path) in paths
      .map(it => (not contents.has(it), unicode.lower(name_of(it)), it))
      .sorted() {
    version: Version? = if contents.has(path) { none } else { files.get(path) }
    size = version?.size else table_size(contents.get(path) else [])
    has_portable_name = name.bytes.find_in(forbidden_characters) is none and not taken.has(name)
    taken.add(name)
    @add(Entry { path, parent, depth, version, size, has_portable_name })
  }
}

const forbidden_characters = ascii_set(`"*:<>?|`)

fn Library.add(edit self, take entry: Entry) {
  @children[entry.parent].push(@entries.size)
  @children.push([])
  @positions[entry.path] = @entries.size
  @entries.push(entry)
}

// FAT keeps names in slots of 32 bytes, 13 characters to a slot. This errs on the large side.
fn table_size(paths: [Text]) -> Size { 32 * (2 + paths.sum(path => 3 + name_of(path).size / 13)) }

pub fn Library.find(self, path: Str) -> Size? { @positions.get(path) }

// The folders that an entry is in, from the nearest up to the library's own.
pub fn Library.folders_above(self, entry: Size) -> List<Size> {
  var folders = List<Size>(), at = entry
  while at != root {
    at = @entries[at].parent
    folders.push(at)
  }

  folders
}

// An entry and what's inside it, going only into what's wanted.
pub fn Library.branch(self, top: Size, is_wanted: fn(Size) -> Bool) -> List<Size> {
  var found: List<Size> = [top], next = 0
  while next < found.size {
    found.extend(@children[found[next]].filter(child => is_wanted(child)))
    next += 1
  }

  found
}

// Gives each entry the sum of `amount` over itself and all that's inside it.
pub fn Library.totals(self, amount: fn(Size) -> Int) -> List<Int> {
  var totals = List.filled_by(@entries.size, at => amount(at))
  for at in reverse 1..@entries.size { totals[@entries[at].parent] += totals[at] }
  totals
}

// Whether `entry` is `folder`, or is anywhere inside it.
pub spec fn Library.is_within(self, entry: Int, folder: Int) -> Bool {
  decreases max(entry, 0)

  entry == folder or (0 < entry < @entries.size and @is_within(@entries[entry].parent, folder))
}
