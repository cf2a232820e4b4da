// What one stick is to hold. A Load can only be made and added to here, so its claims hold
// whatever the planner tries.
import ../listing/listing { Version }
import ./bundle { is_among, less_space, space_of, space_of_list }
import ./library { root, within_goes_by_path }
import ./outline { Outline, folder_goes_too }
import ./stick { Stick }

part proofs/load

pub type Load {
  pub readonly outline: Frozen<Outline>,
  pub readonly stick: Stick,
  pub readonly held: Set<Size>,
  pub readonly used: Int,
}
  // The stick isn't filled past what strangers leave of its capacity, counting all that it's given.
  claim @used == @held.keys().sum(at => space_at(@outline.value, @stick, at))
  claim @used <= @stick.room() <= @stick.capacity
  claim every at in @held { is_allowed(@outline.value, @stick, at) }
  // An entry has its folder with it, and a folder has all that's bound to it.
  claim every at in @held { @held.has(@outline.parent(at)) }
  claim every at in 0..@outline.size() {
    if @outline.roles[at] == :bound and @held.has(@outline.parent(at)) { @held.has(at) }
  }

pub fn Load.new(outline: Frozen<Outline>, stick: Stick) -> Load {
  Load { outline, stick, held: Set(), used: 0 }
}

pub fn Load.holds(self, at: Size) -> Bool { @held.has(at) }

// The size and date of the file at this path, if the stick is to hold one.
pub spec fn Load.version_of(self, path: Str) -> Version? {
  at = try @outline.library.find(path)
  if @holds(at) { @outline.library.entries[at].version } else { none }
}

pub fn Load.room(self) -> Int { @stick.room() - @used }

pub fn Load.note_space(self) -> Int { @stick.space_for_notes(@outline.notes) }

fn is_allowed(outline: Outline, stick: Stick, at: Size) -> Bool {
  at < outline.size() and outline.is_chosen(at) and stick.objection_to(outline, at) is none
}

// The note's room goes with the library's own folder, so it counts just if a stick is given
// anything.
pub fn space_at(outline: Outline, stick: Stick, at: Size) -> Int {
  claim result >= 0

  space = stick.space_for(outline.library.entries.get(at) else return 0)
  if at == root { space + stick.space_for_notes(outline.notes) } else { space }
}

// Whether a stick's format can store an entry and all that goes with it.
pub spec fn accepts(outline: Outline, stick: Stick, entry: Size) -> Bool {
  every part in 0..outline.size() {
    if outline.goes_with(part, entry) { stick.objection_to(outline, part) is none }
  }
}

// Whether the stick could store those too, and has room for them beside what it holds.
pub spec fn Load.has_place_for(self, entry: Size) -> Bool {
  accepts(@outline.value, @stick, entry)
    and space_of(@outline.value, @stick, part => @would_hold(part, entry)) <= @stick.room()
}

pub spec fn Load.would_hold(self, part: Int, entry: Size) -> Bool {
  is_among(part, @held.keys()) or @outline.goes_with(part, entry)
}

pub spec fn Load.grew_from(self, earlier: Load) -> Bool {
  identical(@outline, earlier.outline)
    and identical(@stick, earlier.stick)
    and every at in earlier.held { @holds(at) }
}

// Adds an entry and all that has to go with it, or else adds nothing and returns false.
pub fn Load.add(edit self, wanted: Size) -> Bool {
  claim if result { @holds(wanted) } else { identical(self, old self) }
  claim if @outline.goes_with(wanted, wanted) and (old self).has_place_for(wanted) { result }
  claim @grew_from(old self)
  claim every at in @held { (old self).holds(at) or @outline.goes_with(at, wanted) }

  missing = @missing_for(wanted) else return false
  space = missing.keys().sum(at => space_at(@outline.value, @stick, at))
  proof missing_parts_fit(self, wanted, missing)
  if space > @room() { return false }
  add_new(edit @held, missing)
  @used += space
  true
}

// This is `add_all`, with a claim that lets the prover follow a sum through it.
fn add_new(edit held: Set<Size>, added: Set<Size>) {
  proved require every at in added { not held.has(at) }
  claim held.keys() == (old held).keys() + added.keys()
  claim every at: Size { held.has(at) == ((old held).has(at) or added.has(at)) }

  keys = added.keys()
  for done, at in keys {
    invariant held.keys() == (old held).keys() + keys[..done]

    held.add(at)
  }
}

// Finds what the stick lacks in order to hold `wanted`, or none if some of that isn't allowed.
fn Load.missing_for(self, wanted: Size) -> Set<Size>? {
  claim if result is some(found) { @can_take(found) and @covers(wanted, found, []) }
  claim if result is some(found) {
    every at in found { @outline.goes_with(at, wanted) }
  }

  claim if @outline.goes_with(wanted, wanted) and accepts(@outline.value, @stick, wanted) {
    result is not none
  }

  var missing = Set<Size>(), waiting: List<Size> = [wanted]
  while waiting.pop() is some(at) {
    invariant @can_take(missing) and @covers(wanted, missing, waiting)
    invariant every it in missing { @outline.goes_with(it, wanted) }
    invariant every it in waiting { it == wanted or @outline.goes_with(it, wanted) }

    if @held.has(at) or missing.has(at) { continue }
    if not is_allowed(@outline.value, @stick, at) { return none }
    proof folder_goes_too(@outline.value, at, wanted)
    missing.add(at)
    waiting.push(@outline.parent(at))
    waiting.extend(@outline.library.children[at].filter(child => @outline.roles[child] == :bound))
  }

  missing
}

spec fn Load.can_take(self, missing: Set<Size>) -> Bool {
  every at in missing { is_allowed(@outline.value, @stick, at) and not @held.has(at) }
}

// What's wanted, and all that has to go with what's missing, is accounted for somewhere.
spec fn Load.covers(self, wanted: Size, missing: Set<Size>, waiting: [Size]) -> Bool {
  @is_known(wanted, missing, waiting)
    and (every at in missing { @is_known(@outline.parent(at), missing, waiting) })
    and every at in 0..@outline.size() {
      if @outline.roles[at] == :bound and missing.has(@outline.parent(at)) {
        @is_known(at, missing, waiting)
      }
    }
}

spec fn Load.is_known(self, at: Size, missing: Set<Size>, waiting: [Size]) -> Bool {
  @held.has(at) or missing.has(at) or waiting.has(at)
}

// However blocks and folders are reckoned, the files' own sizes never add up to too much.
pub proof fn listed_sizes_fit(load: Load) {
  claim load.held.keys().sum(at => listed_size(load.outline.value, at)) <= load.stick.room()
}

// A stick that's given anything has its note's room set aside too.
pub proof fn note_room_is_counted(load: Load, entry: Size) {
  require load.holds(entry)

  (outline, held) = (load.outline.value, load.held.keys())
  claim held.sum(at => listed_size(outline, at)) + load.note_space() <= load.used

  within_goes_by_path(outline.library.value, entry, root)
  holds_folders_above(load, entry, root)
  if held.find(root) is some(first) {
    sum_without(held, first, at => listed_size(outline, at))
    sum_without(held, first, at => space_at(outline, load.stick, at))
    sum_le(
      held.without(first),
      at => listed_size(outline, at),
      at => space_at(outline, load.stick, at),
    )
  }
}

pub spec fn listed_size(outline: Outline, at: Size) -> Int {
  if outline.library.entries.get(at) is some(entry) and entry.is_file() { entry.size } else { 0 }
}

// A stick has nothing that it refuses, and nothing from under a folder that it refuses.
pub proof fn nothing_refused_is_held(load: Load, entry: Size, branch: Size) {
  require load.holds(entry) and load.outline.library.is_within(entry, branch)
  claim load.stick.objection_to(load.outline.value, branch) is none
  claim if load.stick.format == :fat32 {
    top = load.outline.library.entries[branch]
    top.size <= if top.is_file() { 4_294_967_295 } else { 2_097_152 }
  }

  holds_folders_above(load, entry, branch)  // So the branch is held too, and is allowed.
}

// If any part of a whole folder is on a stick, then so is all that's chosen in that folder.
pub proof fn whole_folder_is_never_split(load: Load, folder: Size, one: Size, other: Size) {
  require folder < load.outline.size() and other < load.outline.size()
  require load.outline.is_marked_whole(folder) and load.outline.is_chosen(other)
  require load.outline.library.is_within(one, folder)
    and load.outline.library.is_within(other, folder)
  claim if load.holds(one) { load.holds(other) }

  holds_folders_above(load, one, folder)
  holds_bound_contents(load, other, folder)
}

// If any piece of a folder is on a stick, then so is all that's chosen of that folder's index.
pub proof fn index_goes_with_every_piece(load: Load, index: Size, part: Size, piece: Size) {
  require index < load.outline.size() and part < load.outline.size()
  require load.outline.is_index(index) and load.outline.is_chosen(index)
  require load.outline.library.is_within(part, index) and load.outline.is_chosen(part)
  require load.outline.library.is_within(piece, load.outline.parent(index))
  claim if load.holds(piece) { load.holds(part) }

  holds_folders_above(load, piece, load.outline.parent(index))
  holds_bound_contents(load, part, index)
}

// The room that a file is said to need counts nothing that a stick could do without.
pub proof fn all_that_goes_with_it_is_needed(load: Load, entry: Size, part: Size) {
  require load.holds(entry) and load.outline.goes_with(part, entry)
  claim load.holds(part)

  holds_folders_above(load, entry, load.outline.anchor_of(part))
  held_with_anchor(load, part)
}

pub proof fn held_with_anchor(load: Load, entry: Size) {
  require entry < load.outline.size() and load.outline.is_chosen(entry)
  claim load.holds(entry) == load.holds(load.outline.anchor_of(entry))
  decreases entry

  if load.outline.roles[entry] == :bound { held_with_anchor(load, load.outline.parent(entry)) }
}

proof fn holds_folders_above(load: Load, entry: Size, folder: Size) {
  require load.outline.library.is_within(entry, folder)
  claim if load.holds(entry) { load.holds(folder) }
  decreases entry

  if entry != folder {
    holds_folders_above(load, load.outline.parent(entry), folder)
  }
}

proof fn holds_bound_contents(load: Load, entry: Size, folder: Size) {
  require folder < load.outline.size() and entry < load.outline.size()
  require load.outline.is_marked_whole(folder) or load.outline.roles[folder] == :bound
  require load.outline.library.is_within(entry, folder) and load.outline.is_chosen(entry)
  claim entry == folder or load.outline.roles[entry] == :bound
  claim if load.holds(folder) { load.holds(entry) }
  decreases entry

  if entry != folder {
    holds_bound_contents(load, load.outline.parent(entry), folder)
  }
}
