// The brief's promises as their owner would check them: from the paths in her listing and her
// marks, to the paths on each stick. No position in the tree comes into them.
part of plan

// Whether a path is this branch, or is anywhere inside it.
spec fn is_in_branch(path: Str, branch: Str) -> Bool {
  branch == "" or path == branch or is_under(path, branch)
}

spec fn is_skipped(marks: Marks, path: Str) -> Bool {
  any branch in marks.skipped { branch != "" and is_in_branch(path, branch) }
}

spec fn is_chosen_in(files: Listing, marks: Marks, path: Str) -> Bool {
  files.has(path) and not is_skipped(marks, path)
}

pub proof fn sticks_get_only_chosen_files(files: Listing, load: Load, path: Str) {
  require load.outline.library.is_tree_of(files)
  claim if load.version_of(path) is some(version) {
    files.get(path) == version and is_chosen_in(files, load.outline.marks, path)
  }

  if load.outline.library.find(path) is some(at) { chosen_goes_by_path(load.outline.value, at) }
}

pub proof fn chosen_files_are_carried_or_left_out(files: Listing, plan: Plan, path: Str) {
  require plan.outline.library.is_tree_of(files)

  is_carried = any load in plan.loads { load.version_of(path) is not none }
  is_left_out = any at, _ in plan.left_out { plan.outline.library.entries[at].path == path }
  claim is_left_out == (is_chosen_in(files, plan.outline.marks, path) and not is_carried)

  if plan.outline.library.find(path) is some(at) { chosen_goes_by_path(plan.outline.value, at) }
}

pub proof fn whole_folders_stay_together(
  files: Listing,
  load: Load,
  folder: Str,
  one: Str,
  other: Str,
) {
  (library, marks) = (load.outline.library.value, load.outline.marks)

  require library.is_tree_of(files) and marks.whole.has(folder)
  require is_in_branch(one, folder) and load.version_of(one) is not none
  require is_in_branch(other, folder) and is_chosen_in(files, marks, other)

  claim load.version_of(other) == files.get(other)

  prove library.version_of(other) is not none
  if library.find(one) is some(first) and library.find(other) is some(second) {
    branch_is_in_tree(library, first, folder)
    branch_is_in_tree(library, second, folder)  // So both files are under the one entry.
    chosen_goes_by_path(load.outline.value, second)
    if library.find(folder) is some(top) { whole_folder_is_never_split(load, top, first, second) }
  }
}

pub proof fn indexes_go_along(files: Listing, load: Load, index: Str, part: Str, piece: Str) {
  (library, marks) = (load.outline.library.value, load.outline.marks)

  require library.is_tree_of(files)
  require index != "" and marks.is_index(folder_of(index), name_of(index))
  require is_in_branch(piece, folder_of(index)) and load.version_of(piece) is not none
  require is_in_branch(part, index) and is_chosen_in(files, marks, part)

  claim load.version_of(part) == files.get(part)

  prove library.version_of(part) is not none
  if library.find(piece) is some(held) and library.find(part) is some(wanted) {
    branch_is_in_tree(library, held, folder_of(index))
    branch_is_in_tree(library, wanted, index)
    chosen_goes_by_path(load.outline.value, wanted)
    if library.find(index) is some(top) {
      folders_above_are_chosen(load.outline.value, wanted, top)
      index_goes_with_every_piece(load, top, wanted, held)
    }
  }
}

// No file that a stick is given is where a stranger is, or under one, or where one's folder is.
pub proof fn strangers_are_left_alone(load: Load, path: Str, branch: Str) {
  require load.version_of(path) is not none and is_in_branch(path, branch)

  strangers = load.stick.strangers.value
  claim not strangers.files.has(path)
  claim every stranger, _ in strangers.files { not strangers.is_same(stranger, branch) }
  claim every folder: Text {
    not (is_folder_in(strangers.files, folder) and strangers.is_same(folder, path))
  }

  if load.outline.library.find(path) is some(at) {
    branch_is_in_tree(load.outline.library.value, at, branch)
    if load.outline.library.find(branch) is some(top) { nothing_refused_is_held(load, at, top) }
  }
}

// A stick that's given anything at all has room for that and its strangers, and they don't fill it.
pub proof fn strangers_keep_their_room(load: Load, at: Size) {
  require load.holds(at)
  claim load.used + load.stick.strangers.space <= load.stick.capacity
    or load.stick.strangers.files.is_empty()
  claim load.stick.strangers.space < load.stick.capacity or load.stick.strangers.files.is_empty()
}

proof fn branch_is_in_tree(library: Library, entry: Size, branch: Str) {
  require entry < library.entries.size and is_in_branch(library.entries[entry].path, branch)
  claim library.find(branch) is some(top) and library.is_within(entry, top)
  decreases entry

  if library.entries[entry].path != branch {
    branch_is_in_tree(library, library.entries[entry].parent, branch)
  }
}

proof fn chosen_goes_by_path(outline: Outline, at: Size) {
  require at < outline.size()
  claim outline.is_chosen(at) == not is_skipped(outline.marks, outline.library.entries[at].path)
  decreases at

  if at != root { chosen_goes_by_path(outline, outline.parent(at)) }
}

proof fn folders_above_are_chosen(outline: Outline, entry: Size, folder: Size) {
  require entry < outline.size()
    and outline.is_chosen(entry)
    and outline.library.is_within(entry, folder)
  claim outline.is_chosen(folder)
  decreases entry

  if entry != folder {
    folders_above_are_chosen(outline, outline.parent(entry), folder)
  }
}
