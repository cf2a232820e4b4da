// What changes in a plan when some sticks are away.
import ../rules/job { Job }
import ../rules/library { root }
import ./draft { Draft }
import ./homes { Homes }
import ./pouring { Strategy, keep, pour }

pub type Lending {
  // Whether each bundle is to stay at hand if it can.
  stays: List<Bool>,
}

pub fn Lending.new(job: Job, files_to_keep: [Size]) -> Lending {
  var stays = List.filled(job.outline.size(), false)
  for file in files_to_keep { stays[job.outline.anchor(file)] = true }
  Lending { stays }
}

pub fn Lending.staying(self, job: Job) -> List<Size> { job.units.filter(unit => @stays[unit]) }

// Gives the sticks at hand the first offer of some units, before the away sticks keep their own.
pub fn start(
  take draft: Draft,
  job: Job,
  homes: Homes,
  offer: [Size],
  strategy: Strategy,
) -> Draft {
  pour(edit draft, job, draft.unplaced(offer), job.sticks_at_hand(), strategy)
  keep(edit draft, job, homes.sticks, job.sticks_away(), strategy)
  keep(edit draft, job, homes.away, job.sticks_away(), strategy)
  draft
}

// A stick at hand keeps its own first, so that nothing is pushed off it by what's mostly away.
pub fn left_in_place(job: Job, homes: Homes, strategy: Strategy) -> Draft {
  var draft = Draft(job)
  keep(edit draft, job, homes.sticks, job.sticks_at_hand(), strategy)
  keep(edit draft, job, homes.at_hand, job.sticks_at_hand(), strategy)
  draft
}

// Brings back whatever is waiting, though it's to stay at hand and there's room.
pub fn Lending.recall(self, edit draft: Draft, job: Job, homes: Homes) {
  var has_moved = false
  for at in job.units + job.indexed_folders {
    if not @stays[at] or draft.is_at_hand(job, at) { continue }
    if homes.at_hand[at] is some(home) and draft.put(job, home, at) {
      has_moved = true
    } else if put_at_hand(edit draft, job, [at]) {
      has_moved = true
    }
  }

  if has_moved {
    for stick in job.sticks_away() { draft.give_up_repeats(job, stick) }
  }
}

// Puts a branch, which is listed from its top down, on the closest stick at hand that has room.
fn put_at_hand(edit draft: Draft, job: Job, branch: [Size]) -> Bool {
  top = branch[0]
  choices = job.sticks_at_hand().filter_map(stick => {
    cost = branch.sum(at => job.cost(stick, at)) + draft.cost_above(job, stick, top)
    spare = draft.rooms[stick] - cost
    if spare < 0 { none } else { (-draft.closeness(job, stick, top), -spare, stick) }
  })

  (_, _, stick) = choices.min() else return false
  for at in branch { draft.put(job, stick, at) }
  true
}

// The bytes and the number of units that leave the sticks at hand, and the bytes that leave the
// others without having to stay at hand.
pub fn Lending.displaced(self, job: Job, homes: Homes, draft: Draft) -> (Int, Int, Int) {
  if not job.has_away() { return (0, 0, 0) }
  sent = job.units.filter(unit => @stays[unit] and not draft.is_at_hand(job, unit))
  taken = job.units.filter(
    unit => not @stays[unit] and homes.away[unit] is some(home) and not draft.holds(home, unit)
  )
  (sent.sum(unit => job.bytes[unit]), sent.size, taken.sum(unit => job.bytes[unit]))
}
