// What the proofs about the tree need.
part of library

spec fn is_path_in(files: Listing, path: Str) -> Bool {
  files.has(path) or is_folder_in(files, path)
}

// Every file and folder is among its own folder's contents, and nothing else is.
spec fn groups(contents: Contents, files: Listing) -> Bool {
  (every path: Text {
    if is_path_in(files, path) { is_grouped(contents, path) }
  })
    and (every folder: Text {
      if is_folder_in(files, folder) { contents.has(folder) }
    })
    and has_only_listed(contents, files)
}

spec fn is_grouped(contents: Contents, path: Str) -> Bool {
  contents.get(folder_of(path)) is some(paths) and paths.has(path)
}

spec fn has_only_listed(contents: Contents, files: Listing) -> Bool {
  every folder, paths in contents {
    (folder == "" or is_folder_in(files, folder))
      and every path in paths { is_path_in(files, path) and folder_of(path) == folder }
  }
}

spec fn Library.keeps(self, earlier: Library) -> Bool {
  earlier.entries.is_prefix_of(@entries)
    and every path, _ in earlier.positions { @positions.has(path) }
}

spec fn Library.has_contents(self, folder: Str, files: Listing) -> Bool {
  every path: Text {
    if is_path_in(files, path) and folder_of(path) == folder { @positions.has(path) }
  }
}

// Once each entry's contents are in the tree, so is every path, by way of the folders above it.
proof fn reaches(library: Library, files: Listing, path: Str) {
  require every entry in library.entries { library.has_contents(entry.path, files) }
  require path == "" or is_path_in(files, path)
  claim library.positions.has(path)
  decreases path.size

  if path != "" { reaches(library, files, folder_of(path)) }
}

proof fn within_its_folder(library: Library, branch: Size) {
  require branch < library.entries.size
  claim every entry in 0..library.entries.size {
    if library.is_within(entry, branch) { library.is_within(entry, library.entries[branch].parent) }
  }
}

// What passes from each entry to its folder reaches every folder above.
proof fn spreads_upward(library: Library, has_any: [Bool], entry: Size) {
  require entry < library.entries.size == has_any.size
  require every it in 0..has_any.size {
    if has_any[it] { has_any[library.entries[it].parent] }
  }

  claim every at in 0..has_any.size {
    if has_any[entry] and library.is_within(entry, at) { has_any[at] }
  }

  decreases entry

  if entry != root {
    spreads_upward(library, has_any, library.entries[entry].parent)
  }
}
