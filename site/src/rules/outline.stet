// The library with its marks worked out for each entry.
//
// Both kinds of mark come down to one idea: a *bound* entry goes on every stick that its folder is
// on. A folder's index is bound to it, and so is everything inside an index or a whole folder.
// A stick's note goes with the library's own folder in much the same way, so its room is here too.
import unicode
import ./library { Library, root }
import ./marks { Marks }
import ./names { flaw_in }

pub type Role = free | bound | skipped

// Whether each stick that's given anything gets a note, and the bytes that are set aside for it.
// With no room set aside, a note takes what the files happen to leave.
pub type Notes = off | on(room: Size)

pub fn Notes.room(self) -> Size {
  if self is :on(room) { room } else { 0 }
}

pub type Outline {
  pub readonly library: Frozen<Library>,
  pub readonly marks: Marks,
  pub readonly roles: List<Role>,
  // The chosen entries whose names Windows' file systems can't store beside their neighbors'.
  pub readonly awkward_names: Set<Size>,
  pub readonly notes: Notes = :off,
}
  claim @roles.size == @library.entries.size and @roles[root] == :free
  claim every at in 1..@roles.size {
    @roles[at] == role_of(@library.value, @marks, at, @roles[@library.entries[at].parent])
  }

pub fn Outline.new(library: Frozen<Library>, marks: Marks) -> Outline {
  claim identical(result.library, library) and identical(result.marks, marks)

  var roles: List<Role> = [:free]
  for at in 1..library.entries.size {
    roles.push(role_of(library.value, marks, at, roles[library.entries[at].parent]))
  }

  Outline { library, marks, roles, awkward_names: find_awkward_names(library.value, roles) }
}

pub fn with_notes(outline: Frozen<Outline>, notes: Notes) -> Frozen<Outline> {
  claim result.notes == notes and result.has_same_entries(outline.value)

  if outline.notes == notes { outline } else { Frozen.of(Outline { ..outline.value, notes }) }
}

// Nothing differs but the notes.
pub spec fn Outline.has_same_entries(self, other: Outline) -> Bool {
  identical(@library, other.library)
    and identical(@marks, other.marks)
    and identical(@roles, other.roles)
    and identical(@awkward_names, other.awkward_names)
}

fn find_awkward_names(library: Library, roles: [Role]) -> Set<Size> {
  var awkward = Set<Size>()
  for neighbors in library.children {
    var taken = Set<Text>()
    for at in neighbors {
      if roles[at] == :skipped { continue }
      name = unicode.lower(library.entries[at].name())
      if flaw_in(name) is not none or taken.has(name) { awkward.add(at) }
      taken.add(name)
    }
  }

  awkward
}

fn role_of(library: Library, marks: Marks, at: Size, folder_role: Role) -> Role {
  entry = library.entries[at]
  folder = library.entries[entry.parent].path
  if folder_role == :skipped or marks.skipped.has(entry.path) { return :skipped }
  if folder_role == :bound or marks.whole.has(folder) { return :bound }
  if marks.is_index(folder, entry.name()) { :bound } else { :free }
}

pub fn Outline.size(self) -> Size { @library.entries.size }

pub fn Outline.parent(self, at: Size) -> Size { @library.entries[at].parent }

pub fn Outline.is_chosen(self, at: Size) -> Bool { @roles[at] != :skipped }

// Nothing drops out of the plan unless it, or a folder above it, was skipped by the owner.
pub proof fn only_marks_skip(outline: Outline, at: Size) {
  require root < at < outline.size()
  claim outline.is_chosen(root)
  claim outline.is_chosen(at)
    == (outline.is_chosen(outline.parent(at))
      and not outline.marks.skipped.has(outline.library.entries[at].path))
}

pub fn Outline.is_chosen_file(self, at: Size) -> Bool {
  @is_chosen(at) and @library.entries[at].is_file()
}

pub fn Outline.is_marked_whole(self, at: Size) -> Bool {
  @marks.whole.has(@library.entries[at].path)
}

// Whether an entry is named as part of the index of the folder that it's directly in.
pub fn Outline.is_index(self, at: Size) -> Bool {
  at != root and @marks.is_index(@library.entries[@parent(at)].path, @library.entries[at].name())
}

// The nearest entry, at or above this one, that isn't bound. This one goes wherever that does.
pub fn Outline.anchor(self, entry: Size) -> Size {
  claim result == @anchor_of(entry)

  var at = entry
  while @roles[at] == :bound { at = @parent(at) }
  at
}

pub spec fn Outline.anchor_of(self, at: Size) -> Size {
  claim result <= at and @library.is_within(at, result)
  claim if at < @roles.size {
    @roles[result] != :bound and (@roles[result] == :skipped) == (@roles[at] == :skipped)
  }

  decreases at

  if at < @roles.size and @roles[at] == :bound {
    @anchor_of(@library.entries[at].parent)
  } else {
    at
  }
}

// Whether `part` has to be on any stick that has `entry`. That's the entry and the folders above
// it, with all that's bound to those.
pub spec fn Outline.goes_with(self, part: Int, entry: Size) -> Bool {
  0 <= part < @roles.size
    and @roles[part] != :skipped
    and @library.is_within(entry, @anchor_of(part))
}

// A file or a whole folder, which isn't part of an index or of another whole folder.
pub fn Outline.is_indivisible(self, at: Size) -> Bool {
  @roles[at] == :free and (@library.entries[at].is_file() or @is_marked_whole(at))
}

pub proof fn folder_goes_too(outline: Outline, part: Size, entry: Size) {
  require outline.goes_with(part, entry)
  claim outline.goes_with(outline.parent(part), entry)
}

pub proof fn anchor_has_same_company(outline: Outline, entry: Size) {
  require entry < outline.size()
  claim every part in 0..outline.size() {
    outline.goes_with(part, entry) == outline.goes_with(part, outline.anchor_of(entry))
  }

  decreases entry

  if outline.roles[entry] == :bound { anchor_has_same_company(outline, outline.parent(entry)) }
}

// Beside an entry's own anchor, only folders that may be cut go with it, and their indexes.
pub proof fn brings_one_indivisible(outline: Outline, entry: Size) {
  require entry < outline.size()
  claim every part in 0..outline.size() {
    if outline.is_chosen(entry)
        and outline.goes_with(part, entry)
        and outline.is_indivisible(part) {
      part == outline.anchor_of(entry)
    }
  }

  decreases entry

  if entry != root { brings_one_indivisible(outline, outline.parent(entry)) }
}

pub fn Outline.positions_where(self, is_wanted: fn(Size) -> Bool) -> List<Size> {
  var found = List<Size>()
  for at in 0..@size() {
    if is_wanted(at) { found.push(at) }
  }

  found
}

pub fn Outline.has_index(self, at: Size) -> Bool { @marks.indexes.has(@library.entries[at].path) }
