// What changes in a plan when some sticks are away.
import ../rules/job { Job }
import ../rules/library { root }
import ./draft { Draft }
import ./homes { Homes }
import ./pouring { Strategy, keep, pour }

pub type Lending {
  // Whether each bundle is to stay at hand if it can.
  stays: List<Bool>,
}

pub fn Lending.new(job: Job, files_to_keep: [Size]) -> Lending {
  var stays = List.filled(job.outline.size(), false)
  for file in files_to_keep { stays[job.outline.anchor(file)] = true }
  Lending { stays }
}

pub fn Lending.staying(self, job: Job) -> List<Size> { job.units.filter(unit => @stays[unit]) }

// What's to stay at hand, and the new material too, unless it's for a folder that's all away.
pub fn Lending.staying_and_new(self, job: Job, homes: Homes) -> List<Size> {
  library = job.outline.library
  at_hand = library.totals(at => if @stays[at] { 1 } else { 0 })
  away = library.totals(at => if homes.away[at] is none { 0 } else { 1 })
  var is_away = List.filled(job.outline.size(), false)
  for at in 1..job.outline.size() {
    is_away[at] = is_away[job.outline.parent(at)] or (away[at] > 0 and at_hand[at] == 0)
  }

  job.units.filter(unit => @stays[unit] or (not is_away[unit] and homes.away[unit] is none))
}

// Gives the sticks at hand the first offer of some units, before the away sticks keep their own.
pub fn start(
  take draft: Draft,
  job: Job,
  homes: Homes,
  offer: [Size],
  strategy: Strategy,
) -> Draft {
  pour(edit draft, job, draft.unplaced(offer), job.sticks_at_hand(), strategy)
  keep(edit draft, job, homes.sticks, job.sticks_away(), strategy)
  keep(edit draft, job, homes.away, job.sticks_away(), strategy)
  draft
}

// A stick at hand keeps its own first, so that nothing is pushed off it by what's mostly away.
pub fn left_in_place(job: Job, homes: Homes, strategy: Strategy) -> Draft {
  var draft = Draft(job)
  keep(edit draft, job, homes.sticks, job.sticks_at_hand(), strategy)
  keep(edit draft, job, homes.at_hand, job.sticks_at_hand(), strategy)
  draft
}

// Moves to the sticks at hand whatever has no need to wait. Returns whether there was any.
pub fn Lending.recall(self, edit draft: Draft, job: Job, homes: Homes) -> Bool {
  before = bundles_at_hand(job, draft)
  @recall_staying(edit draft, job, homes)
  for stick in job.sticks_away() { recall_new(edit draft, job, homes, stick) }
  bundles_at_hand(job, draft) > before
}

fn bundles_at_hand(job: Job, draft: Draft) -> Int {
  job.sticks_at_hand().sum(stick => draft.proposal[stick].size)
}

fn Lending.recall_staying(self, edit draft: Draft, job: Job, homes: Homes) {
  var has_moved = false
  for at in job.units + job.indexed_folders {
    if not @stays[at] or draft.is_at_hand(job, at) { continue }
    if homes.at_hand[at] is some(home) and draft.put(job, home, at) {
      has_moved = true
    } else if put_at_hand(edit draft, job, [at]) {
      has_moved = true
    }
  }

  if has_moved {
    for stick in job.sticks_away() { draft.give_up_repeats(job, stick) }
  }
}

// A new branch can move without another cut if it's all on this stick, and its folder is cut
// already or is the library's own.
fn recall_new(edit draft: Draft, job: Job, homes: Homes, stick: Size) {
  library = job.outline.library
  old_within =
    library.totals(at => if draft.holds(stick, at) and homes.away[at] == stick { 1 } else { 0 })
  bytes = library.totals(at => if draft.holds(stick, at) { job.bytes[at] } else { 0 })
  pieces = job.outline.positions_where(at => {
    parent = job.outline.parent(at)
    draft.holds(stick, at)
      and old_within[at] == 0
      and (parent == root or draft.holder_count(parent) > 1)
  })

  var has_moved = false
  for piece in pieces.sorted_by(piece => -bytes[piece]) {
    if draft.holder_count(piece) > 1 { continue }
    branch = library.branch(piece, at => draft.holds(stick, at))
    if put_at_hand(edit draft, job, branch) { has_moved = true }
  }

  if has_moved { draft.give_up_repeats(job, stick) }
}

// Puts a branch, which is listed from its top down, on the closest stick at hand that has room.
fn put_at_hand(edit draft: Draft, job: Job, branch: [Size]) -> Bool {
  top = branch[0]
  choices = job.sticks_at_hand().filter_map(stick => {
    cost = branch.sum(at => job.cost(stick, at)) + draft.cost_above(job, stick, top)
    spare = draft.rooms[stick] - cost
    if spare < 0 { none } else { (-draft.closeness(job, stick, top), -spare, stick) }
  })

  (_, _, stick) = choices.min() else return false
  for at in branch { draft.put(job, stick, at) }
  true
}

// The bytes and the number of units that leave the sticks at hand, and the bytes that leave the
// others without having to stay at hand.
pub fn Lending.displaced(self, job: Job, homes: Homes, draft: Draft) -> (Int, Int, Int) {
  if not job.has_away() { return (0, 0, 0) }
  sent = job.units.filter(unit => @stays[unit] and not draft.is_at_hand(job, unit))
  taken = job.units.filter(
    unit => not @stays[unit] and homes.away[unit] is some(home) and not draft.holds(home, unit)
  )
  (sent.sum(unit => job.bytes[unit]), sent.size, taken.sum(unit => job.bytes[unit]))
}

pub fn bytes_away(job: Job, draft: Draft) -> Int {
  job.sticks_away()
    .sum(stick => job.units.sum(unit => if draft.holds(stick, unit) { job.bytes[unit] } else { 0 }))
}
