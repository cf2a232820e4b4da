// A proposal that's being worked on. It follows only free entries, which makes it quick to build.
// Nothing here is trusted: a Plan takes from it only what the rules allow.
import ../rules/job { Job }
import ../rules/library { root }

pub type Draft {
  // This goes by stick, and then by entry.
  held: List<List<Bool>>,
  pub readonly rooms: List<Int>,
  pub readonly proposal: List<List<Size>>,
}

pub fn Draft.new(job: Job) -> Draft {
  Draft {
    held: job.sticks.map(_ => List.filled(job.outline.size(), false)),
    rooms: job.sticks.map(stick => stick.room()),
    proposal: job.sticks.map(_ => List<Size>()),
  }
}

pub fn Draft.holds(self, number: Size, at: Size) -> Bool { @held[number][at] }

pub fn Draft.holder_count(self, at: Size) -> Int { @held.count(entries => entries[at]) }

pub fn Draft.first_holder(self, at: Size) -> Size? { @held.find_where(entries => entries[at]) }

pub fn Draft.is_placed(self, at: Size) -> Bool { @holder_count(at) > 0 }

pub fn Draft.is_at_hand(self, job: Job, at: Size) -> Bool {
  for number, entries in @held {
    if entries[at] and not job.was_away(number) { return true }
  }

  false
}

pub fn Draft.unplaced(self, units: [Size]) -> List<Size> {
  units.filter(unit => not @is_placed(unit))
}

// The room that a stick needs for the folders above an entry, with their indexes.
pub fn Draft.cost_above(self, job: Job, number: Size, entry: Size) -> Int {
  var cost = 0, at = entry
  while at != root and not @holds(number, job.outline.parent(at)) {
    at = job.outline.parent(at)
    cost += job.cost(number, at)
  }

  cost
}

// How deep the nearest folder is that a stick shares with an entry.
pub fn Draft.closeness(self, job: Job, number: Size, entry: Size) -> Int {
  var at = entry
  while at != root and not @holds(number, at) { at = job.outline.parent(at) }
  job.outline.library.entries[at].depth
}

// Puts an entry's bundle on a stick, with those of the folders above it, if there's room.
pub fn Draft.put(edit self, job: Job, number: Size, entry: Size) -> ignorable Bool {
  if @holds(number, entry) { return true }
  cost = job.cost(number, entry) + @cost_above(job, number, entry)
  if cost > @rooms[number] { return false }

  @rooms[number] -= cost
  @proposal[number].push(entry)
  var at = entry
  while not @holds(number, at) {
    @held[number][at] = true
    at = job.outline.parent(at)
  }

  true
}

// Takes off a stick what another has been given since, and the folders that this empties.
pub fn Draft.give_up_repeats(edit self, job: Job, number: Size) {
  had = replace(edit @held[number], List.filled(job.outline.size(), false))
  @rooms[number] = job.sticks[number].room()
  @proposal[number].clear()
  for at in job.units + job.indexed_folders {
    if had[at] and not @is_placed(at) { @put(job, number, at) }
  }
}

// The bytes that are left out, and then the number of bundles, since a file may be empty.
pub fn Draft.left_out(self, job: Job) -> (Int, Int) {
  missing = (job.units + job.indexed_folders).filter(at => not @is_placed(at))
  (missing.sum(at => job.bytes[at]), missing.size)
}

// The number of folders that are cut, and then the number of parts that they're in. A deep cut
// counts for more than a high one, since it cuts every folder above it too.
pub fn Draft.cuts(self, job: Job) -> (Int, Int) {
  var folders = 0, parts = 0
  for at in 0..job.outline.size() {
    holders = @holder_count(at)
    if holders > 1 {
      folders += 1
      parts += holders
    }
  }

  (folders, parts)
}
