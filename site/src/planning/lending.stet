// What changes in a plan when some sticks are away.
import ../rules/at_hand { is_already_on }
import ../rules/changes { Record }
import ../rules/job { Job }
import ../rules/library { root }
import ./draft { Draft }
import ./homes { Homes }
import ./pouring { Strategy, keep, pour }

pub type Lending {
  // Whether each bundle is to stay at hand if it can.
  stays: List<Bool>,
  // Whether it would have to wait for each stick, which is so unless that already has what's to
  // stay. This goes by stick, and then by entry.
  would_wait: List<List<Bool>>,
}

pub fn Lending.new(job: Job, record: Record, files_to_keep: [Size]) -> Lending {
  var stays = List.filled(job.outline.size(), false)
  var would_wait = job.sticks.map(_ => stays)
  away = job.sticks_away()
  for file in files_to_keep {
    anchor = job.outline.anchor(file)
    stays[anchor] = true
    for number in away {
      if not is_already_on(job.outline.value, record, job.sticks[number].id, file) {
        would_wait[number][anchor] = true
      }
    }
  }

  Lending { stays, would_wait }
}

// A bundle that's to stay at hand is waiting for an away stick, or is left out.
fn Lending.is_sent_off(self, draft: Draft, at: Size) -> Bool {
  if not @stays[at] { return false }
  for number, waits in @would_wait {
    if draft.holds(number, at) and not waits[at] { return false }
  }

  true
}

// A file that's to stay at hand is left on an away stick instead, since that has it already.
pub fn Lending.leaves_away(self, job: Job, draft: Draft, file: Size) -> Bool {
  anchor = job.outline.anchor(file)
  not draft.is_at_hand(job, anchor) and not @is_sent_off(draft, anchor)
}

pub fn Lending.staying(self, job: Job) -> List<Size> { job.units.filter(unit => @stays[unit]) }

// What's to stay at hand, and the new material too, unless it's for a folder that's all away.
pub fn Lending.staying_and_new(self, job: Job, homes: Homes) -> List<Size> {
  library = job.outline.library
  at_hand = library.totals(at => if @stays[at] { 1 } else { 0 })
  away = library.totals(at => if homes.away[at] is none { 0 } else { 1 })
  var is_away = List.filled(job.outline.size(), false)
  for at in 1..job.outline.size() {
    is_away[at] = is_away[job.outline.parent(at)] or (away[at] > 0 and at_hand[at] == 0)
  }

  job.units.filter(unit => @stays[unit] or (not is_away[unit] and homes.away[unit] is none))
}

// Gives the sticks at hand the first offer of some units, before the away sticks keep their own.
pub fn start(
  take draft: Draft,
  job: Job,
  homes: Homes,
  offer: [Size],
  strategy: Strategy,
) -> Draft {
  pour(edit draft, job, draft.unplaced(offer), job.sticks_at_hand(), strategy)
  keep(edit draft, job, homes.anywhere, job.sticks_away(), strategy)
  keep(edit draft, job, homes.away, job.sticks_away(), strategy)
  draft
}

// A stick at hand keeps its own first, so that nothing is pushed off it by what's mostly away.
pub fn Lending.left_in_place(self, job: Job, homes: Homes, strategy: Strategy) -> Draft {
  var draft = Draft(job)
  keep(edit draft, job, homes.anywhere, job.sticks_at_hand(), strategy)
  keep(edit draft, job, homes.at_hand, job.sticks_at_hand(), strategy)
  homes.keep_shared(edit draft, job, strategy, (number, _) => not job.was_away(number))

  // What has found no room needn't be copied if an away stick has it too, and can keep it.
  away = job.sticks_away()
  if draft.unplaced(@staying(job)).any(unit => away.any(number => not @would_wait[number][unit])) {
    settled = List.filled_by(job.outline.size(), at => {
      home = try homes.away[at]
      if @would_wait[home][at] { none } else { home }
    })

    keep(edit draft, job, settled, away, strategy)
    homes.keep_shared(edit draft, job, strategy, (number, unit) => not @would_wait[number][unit])
  }

  draft
}

// Moves to the sticks at hand whatever has no need to wait. Returns whether there was any.
pub fn Lending.recall(self, edit draft: Draft, job: Job, homes: Homes) -> Bool {
  before = bundles_at_hand(job, draft)
  @recall_staying(edit draft, job, homes)
  for number in job.sticks_away() { recall_new(edit draft, job, homes, number) }
  bundles_at_hand(job, draft) > before
}

fn bundles_at_hand(job: Job, draft: Draft) -> Int {
  job.sticks_at_hand().sum(number => draft.proposal[number].size)
}

fn Lending.recall_staying(self, edit draft: Draft, job: Job, homes: Homes) {
  var has_moved = false
  for at in job.units + job.indexed_folders {
    if not @is_sent_off(draft, at) { continue }
    if homes.at_hand[at] is some(home) and draft.put(job, home, at) {
      has_moved = true
    } else if put_at_hand(edit draft, job, [at]) {
      has_moved = true
    }
  }

  if has_moved {
    for number in job.sticks_away() { draft.give_up_repeats(job, number) }
  }
}

// A new branch can move without another cut if it's all on this stick, and its folder is cut
// already or is the library's own.
fn recall_new(edit draft: Draft, job: Job, homes: Homes, number: Size) {
  library = job.outline.library
  old_within =
    library.totals(at => if draft.holds(number, at) and is_home(homes, number, at) { 1 } else { 0 })
  bytes = library.totals(at => if draft.holds(number, at) { job.bytes[at] } else { 0 })
  pieces = job.outline.positions_where(at => {
    parent = job.outline.parent(at)
    draft.holds(number, at)
      and old_within[at] == 0
      and (parent == root or draft.holder_count(parent) > 1)
  })

  var has_moved = false
  for piece in pieces.sorted_by(piece => -bytes[piece]) {
    if draft.holder_count(piece) > 1 { continue }
    branch = library.branch(piece, at => draft.holds(number, at))
    if put_at_hand(edit draft, job, branch) { has_moved = true }
  }

  if has_moved { draft.give_up_repeats(job, number) }
}

fn is_home(homes: Homes, number: Size, at: Size) -> Bool {
  homes.away[at] == number or homes.shares(number, at)
}

// Puts a branch, which is listed from its top down, on the closest stick at hand that has room.
fn put_at_hand(edit draft: Draft, job: Job, branch: [Size]) -> Bool {
  top = branch[0]
  choices = job.sticks_at_hand().filter_map(number => {
    cost = branch.sum(at => job.cost(number, at)) + draft.cost_above(job, number, top)
    spare = draft.rooms[number] - cost
    if spare < 0 { none } else { (-draft.closeness(job, number, top), -spare, number) }
  })

  (_, _, number) = choices.min() else return false
  for at in branch { draft.put(job, number, at) }
  true
}

// The bytes and the number of units that leave the sticks at hand, and the bytes that leave the
// others without having to stay at hand.
pub fn Lending.displaced(self, job: Job, homes: Homes, draft: Draft) -> (Int, Int, Int) {
  if not job.has_away() { return (0, 0, 0) }
  sent = job.units.filter(unit => @is_sent_off(draft, unit))
  away = job.sticks_away()
  taken = job.units.filter(unit => {
    not @stays[unit]
      and homes.away[unit] is not none
      and not away.any(number => draft.holds(number, unit) and is_home(homes, number, unit))
  })

  (sent.sum(unit => job.bytes[unit]), sent.size, taken.sum(unit => job.bytes[unit]))
}

pub fn bytes_away(job: Job, draft: Draft) -> Int {
  job.sticks_away().sum(number => job.units.sum(unit => if draft.holds(number, unit) {
    job.bytes[unit]
  } else {
    0
  }))
}
