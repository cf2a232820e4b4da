// An outline and the sticks to divide it among, with the room that each part would need on each.
import ./bundle { Bundle, is_among, same_space, space_of, space_of_list, spaces_add }
import ./library { root }
import ./load { Load, held_with_anchor }
import ./outline { Outline }
import ./stick { Stick, ids_away }

part proofs/job

pub type Job {
  pub readonly outline: Frozen<Outline>,
  pub readonly sticks: List<Stick>,
  // The ids of the sticks that were away when this plan was first made. A plan that's kept is made
  // again as it was then, so the planner and the rules never ask where a stick is now.
  pub readonly were_away: List<Size>,
  // Each free entry with all that's bound to it. These go by stick, and then by entry.
  bundles: List<List<Bundle>>,
  // The listed size of the files in each free entry's bundle.
  pub readonly bytes: List<Int>,
  // What can't be cut any further: loose files, whole folders and folders that are all index.
  pub readonly units: List<Size>,
  // The other folders that have index files, deepest first.
  pub readonly indexed_folders: List<Size>,
}
  claim @bundles.size == @sticks.size
  claim every number, stick in @sticks { are_bundles(@bundles[number], stick, @outline.value) }

// Without `were_away`, this is a new plan, for the sticks as they are now.
pub fn Job.new(outline: Frozen<Outline>, sticks: [Stick], were_away: List<Size>? = none) -> Job {
  claim identical(result.outline, outline) and identical(result.sticks[..], sticks)
  claim result.were_away == (were_away else ids_away(sticks))

  var bytes = List.filled(outline.size(), 0), has_files = List.filled(outline.size(), false)
  for at, entry in outline.library.entries {
    if not outline.is_chosen_file(at) { continue }
    anchor = outline.anchor(at)
    bytes[anchor] += entry.size
    has_files[anchor] = true
  }

  bundles = sticks.map(stick => bundles_on(stick, outline.value))
  var job = Job {
    outline,
    sticks,
    were_away: were_away else ids_away(sticks),
    bundles,
    bytes,
    units: [],
    indexed_folders: [],
  }

  // What fits no stick is set aside, or no folder above it would seem to fit either.
  can_go = List.filled_by(outline.size(), at => has_files[at] and job.fits_some_stick(at))
  bundles_within = outline.library.totals(at => if can_go[at] { 1 } else { 0 })
  anchors = outline.positions_where(at => can_go[at])
  job.units = anchors.filter(at => bundles_within[at] == 1)
  job.indexed_folders = anchors.filter(at => bundles_within[at] > 1).reversed()
  job
}

spec fn are_bundles(bundles: [Bundle], stick: Stick, outline: Outline) -> Bool {
  bundles.size == outline.size() and every anchor, bundle in bundles {
    bundle.sums_up(outline, stick, part => is_in_bundle(outline, part, anchor, outline.size()))
  }
}

spec fn is_in_bundle(outline: Outline, part: Int, anchor: Int, end: Int) -> Bool {
  0 <= part < min(end, outline.roles.size)
    and outline.roles[part] != :skipped
    and outline.anchor_of(part) == anchor
}

fn bundles_on(stick: Stick, outline: Outline) -> List<Bundle> {
  claim are_bundles(result, stick, outline)

  var bundles = List.filled(outline.size(), Bundle {})
  for at in 0..outline.size() {
    invariant bundles.size == outline.size()
    invariant every anchor, bundle in bundles {
      bundle.sums_up(outline, stick, part => is_in_bundle(outline, part, anchor, at))
    }

    proof bundles_grow(outline, stick, at)
    if not outline.is_chosen(at) { continue }
    anchor = outline.anchor(at)
    bundles[anchor].add(Bundle(outline, stick, at))
  }

  bundles
}

// The room that an entry's bundle needs on a stick. One that's refused needs more than there is.
pub fn Job.cost(self, number: Size, at: Size) -> Int {
  bundle = @bundles[number][at]
  if bundle.obstacle is none { bundle.space } else { @sticks[number].capacity + 1 }
}

const nothing_held = Set<Size>()

// An entry's bundle together with those of the folders above it, as an empty stick would take it.
pub fn Job.alone_on(self, number: Size, entry: Size) -> Bundle {
  claim result.sums_up(@outline.value, @sticks[number], part => @outline.goes_with(part, entry))

  @lacking_on(number, entry, nothing_held)
}

// This takes a step for each folder above the entry, however large their indexes are.
pub fn Job.has_place_on(self, number: Size, load: Load, entry: Size) -> Bool {
  proved require number < @sticks.size
    and identical(load.stick, @sticks[number])
    and identical(load.outline, @outline)
  claim if load.has_place_for(entry) { result }

  lacking = @lacking_on(number, entry, load.held)
  proof lacking_is_the_rest(self, load, entry)
  lacking.obstacle is none and lacking.space <= load.room()
}

// The bundles of an entry and of the folders above it, apart from those that are held already.
fn Job.lacking_on(self, number: Size, entry: Size, held: Set<Size>) -> Bundle {
  require number < @sticks.size and entry < @outline.size()
  claim result.sums_up(@outline.value, @sticks[number], part => @is_lacking(part, entry, held, 0))

  var total = Bundle {}, at = entry
  loop {
    invariant at < @outline.size()
    invariant has_climbed(@outline.value, entry, at)
    invariant total.sums_up(
      @outline.value,
      @sticks[number],
      part => @is_lacking(part, entry, held, at + 1),
    )

    spec next = if at == root { 0 } else { @outline.parent(at) + 1 }
    proof lacking_grows(self, @sticks[number], entry, held, at, next)
    if not held.has(at) { total.add(@bundles[number][at]) }
    if at == root { return total }
    at = @outline.parent(at)
  }
}

// This leaves out the bundles that come before the position `from`.
spec fn Job.is_lacking(self, part: Int, entry: Size, held: Set<Size>, from: Int) -> Bool {
  if not @outline.goes_with(part, entry) { return false }
  @outline.anchor_of(part) >= from and not held.has(@outline.anchor_of(part))
}

pub fn Job.all_sticks(self) -> List<Size> { List.filled_by(@sticks.size, number => number) }

// This and the three below go by where the sticks were when the plan was first made.
pub fn Job.was_away(self, number: Size) -> Bool { @were_away.has(@sticks[number].id) }

pub fn Job.sticks_at_hand(self) -> List<Size> {
  @all_sticks().filter(number => not @was_away(number))
}

pub fn Job.sticks_away(self) -> List<Size> { @all_sticks().filter(number => @was_away(number)) }

pub fn Job.has_away(self) -> Bool { @sticks.any(stick => @were_away.has(stick.id)) }

fn Job.fits_some_stick(self, at: Size) -> Bool {
  @all_sticks().any(number => {
    need = @alone_on(number, at)
    need.obstacle is none and need.space <= @sticks[number].room()
  })
}
