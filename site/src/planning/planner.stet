// Tries several ways of dividing the library, and keeps the best.
import json { Json }
import ../rules/changes { Record }
import ../rules/job { Job }
import ../rules/plan { Plan }
import ./draft { Draft }
import ./homes { Homes }
import ./pouring { Strategy, pour, strategies }
import ./search { perfect_draft }

// What matters more when the sticks already hold something.
pub type Priority = least_copying | fewest_cuts
pub Priority is Json

pub fn make_plan(job: Job, record: Record = Map(), priority: Priority = :least_copying) -> Plan {
  homes = Homes(job, record)
  var drafts = List<Draft>()
  if not homes.are_none() {
    drafts.append(strategies.map(strategy => pack(Draft(job), job, homes.sticks, strategy)))
  }

  if homes.are_none() or priority == :fewest_cuts { drafts.append(fresh_drafts(job)) }

  var best =
    copy drafts.min_by(draft => score(draft, job, homes, priority)) else panic("no strategies")
  for _ in 0..max_rescues {
    best = rescues(best, job).min_by(draft => score(draft, job, homes, priority)) else break
  }

  Plan(job, best.proposal)
}

// The lowest score is the best.
fn score(draft: Draft, job: Job, homes: Homes, priority: Priority) -> List<Int> {
  (bytes_left_out, bundles_left_out) = draft.left_out(job)
  (cuts, parts) = draft.cuts(job)
  copying = homes.bytes_to_copy(job, draft)
  if priority == :least_copying and not homes.are_none() {
    [bytes_left_out, bundles_left_out, copying, cuts, parts]
  } else {
    [bytes_left_out, bundles_left_out, cuts, parts, copying]
  }
}

fn fresh_drafts(job: Job) -> List<Draft> {
  no_homes: List<Size?> = List.filled(job.outline.size(), none)
  var drafts = strategies.map(strategy => pack(Draft(job), job, no_homes, strategy))
  if perfect_draft(job) is some(draft) { drafts.push(draft) }
  drafts
}

// Each stick first keeps all that it can of what it has, and then the rest is poured in.
fn pack(take draft: Draft, job: Job, homes: [Size?], strategy: Strategy) -> Draft {
  for stick in job.all_sticks() {
    residents = job.units.filter(unit => homes[unit] == stick and not draft.is_placed(unit))
    pour(edit draft, job, residents, [stick], strategy)
  }

  pour(
    edit draft,
    job,
    job.units.filter(unit => not draft.is_placed(unit)),
    job.all_sticks(),
    strategy,
  )

  // An index is still worth carrying when nothing else in its folder found room.
  for folder in job.indexed_folders {
    if homes[folder] is some(home) and not draft.is_placed(folder) { draft.put(job, home, folder) }
  }

  for folder in job.indexed_folders {
    for stick in job.all_sticks() {
      if not draft.is_placed(folder) { draft.put(job, stick, folder) }
    }
  }

  draft
}

// Each try at a rescue packs the whole library again, so their number is limited.
const max_rescues = 12
const units_tried_per_rescue = 3

// Finds ways to carry one more unit by moving others out of its way, without dropping any of them.
fn rescues(draft: Draft, job: Job) -> List<Draft> {
  room = draft.rooms.sum()
  are_nearly_full = room * 200 < job.sticks.sum(stick => stick.capacity)
  if are_nearly_full { return [] }

  hopeful = job.units.filter(
    unit => not draft.is_placed(unit) and job.bytes[unit] <= room and job.fits_some_stick(unit)
  )
  for rank, unit in hopeful.sorted_by(unit => -job.bytes[unit]) {
    if rank == units_tried_per_rescue { break }
    found = job.all_sticks().filter_map(stick => rescue(draft, job, unit, stick))
    if not found.is_empty() { return found }
  }

  []
}

fn rescue(draft: Draft, job: Job, unit: Size, stick: Size) -> Draft? {
  var start = Draft(job)
  if not start.put(job, stick, unit) { return none }
  homes = List.filled_by(job.outline.size(), at => draft.first_holder(at))
  rescued = pack(start, job, homes, Strategy { order: :lumpiest, fit: :tightest })
  keeps_all =
    (job.units + job.indexed_folders).all(at => rescued.is_placed(at) or not draft.is_placed(at))
  if keeps_all { rescued } else { none }
}
