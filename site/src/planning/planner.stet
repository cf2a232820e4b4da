// Tries several ways of dividing the library, and keeps the best.
import json { Json }
import ../rules/at_hand { belongs_at_hand, files_to_keep_at_hand, is_left_in_place }
import ../rules/changes { Record }
import ../rules/job { Job }
import ../rules/loading { is_kept_at_hand }
import ../rules/outline { with_notes }
import ../rules/plan { Plan }
import ./draft { Draft }
import ./homes { Homes }
import ./lending { Lending, start }
import ./pouring { Strategy, keep, pour, strategies }
import ./ranking { best_of, is_nearly_full }
import ./search { perfect_draft }

// What matters more when the sticks already hold something.
pub type Priority = least_copying | fewest_cuts
pub Priority is Json

pub fn make_plan(job: Job, record: Record = Map(), priority: Priority = :least_copying) -> Plan {
  claim identical(result.outline, job.outline) and identical(result.sticks(), job.sticks)
  claim identical(result.were_away, job.were_away) and keeps_files_at_hand(result, record)

  to_keep = files_to_keep_at_hand(job, record)
  lending = Lending(job, record, to_keep)
  draft = best_draft(job, Homes(job, record), lending, priority)

  // The planner isn't trusted to say which files an away stick already has.
  left_away = Set.of(to_keep.filter(at => lending.leaves_away(job, draft, at)))
  plan = Plan(job, draft.proposal, to_keep: to_keep.filter(at => not left_away.has(at)))
  is_sound = left_away.all(at => is_left_in_place(job.outline.value, plan.loads, record, at))
  if is_sound { plan } else { Plan(job, draft.proposal, to_keep: to_keep) }
}

// A note's size depends on the plan, so this sets more aside and plans again until the notes fit.
pub fn make_room_for_notes(take plan: Plan, record: Record, priority: Priority) -> Plan {
  claim result.has_room_for_notes()
  claim if old plan.has_room_for_notes() { identical(result, old plan) }
  claim is_for_same_job(result, old plan)
  claim old plan.has_room_for_notes() or keeps_files_at_hand(result, record)

  while not plan.has_room_for_notes() {
    invariant is_for_same_job(plan, old plan)
    invariant identical(plan, old plan) or keeps_files_at_hand(plan, record)

    longest =
      plan.notes.filter_map(note => note?.text.size).max() else panic("only a note overflows")

    // Making room can lengthen the notes again. The extra eighth keeps those tries few.
    outline = with_notes(plan.outline, :on(longest + plan.note_room() / 8))
    plan = make_plan(Job(outline, plan.sticks(), plan.were_away), record, priority)
  }

  plan
}

// Only the room that's set aside may differ, and notes that were on still are.
spec fn is_for_same_job(plan: Plan, earlier: Plan) -> Bool {
  plan.outline.has_same_entries(earlier.outline.value)
    and (earlier.outline.notes == :off or plan.outline.notes != :off)
    and identical(plan.sticks(), earlier.sticks())
    and plan.were_away == earlier.were_away
}

// A file that's recorded at hand waits for an away stick only if there's no place at hand.
spec fn keeps_files_at_hand(plan: Plan, record: Record) -> Bool {
  (sticks, were_away) = (plan.sticks(), plan.were_away)
  every at in 0..plan.outline.size() {
    if sticks.any(stick => were_away.has(stick.id))
        and belongs_at_hand(plan.outline.value, sticks, were_away, record, at) {
      is_kept_at_hand(plan.loads, were_away, at)
        or is_left_in_place(plan.outline.value, plan.loads, record, at)
    }
  }
}

fn best_draft(job: Job, homes: Homes, lending: Lending, priority: Priority) -> Draft {
  drafts = if job.has_away() {
    drafts_with_some_away(job, homes, lending, priority)
  } else {
    drafts_with_all_at_hand(job, homes, priority)
  }

  var best = best_of(recalled(drafts, job, homes, lending), job, homes, lending, priority)
    else panic("there are no strategies")
  for _ in 0..max_rescues {
    rescued = recalled(rescues(best, job, homes), job, homes, lending)
    best = best_of(rescued, job, homes, lending, priority) else break
  }

  best
}

fn drafts_with_all_at_hand(job: Job, homes: Homes, priority: Priority) -> List<Draft> {
  var drafts = List<Draft>()
  if not homes.are_none() {
    for way in homes.ways_to_keep_shared() {
      drafts.append(strategies.map(strategy => pack(Draft(job), job, way, strategy)))
    }
  }

  if homes.are_none() or priority == :fewest_cuts { drafts.append(fresh_drafts(job)) }
  drafts
}

// Only the sticks at hand are repacked.
fn drafts_with_some_away(
  job: Job,
  homes: Homes,
  lending: Lending,
  priority: Priority,
) -> List<Draft> {
  var drafts = if homes.are_none() { fresh_drafts(job) } else { List<Draft>() }
  (staying, with_new) = (lending.staying(job), lending.staying_and_new(job, homes))
  offers: List<List<Size>> = if with_new == staying { [staying] } else { [staying, with_new] }
  for tried, way in homes.ways_to_keep_shared() {
    // What's at hand is packed afresh in the same way wherever its homes are, so once is enough.
    repacks = priority == :fewest_cuts and not homes.are_none() and tried == 0
    for strategy in strategies {
      in_place = lending.left_in_place(job, way, strategy)
      drafts.append(pack_for_each_offer(in_place, job, way, offers, strategy))
      if repacks {
        drafts.append(pack_for_each_offer(Draft(job), job, way, offers, strategy))
      }
    }
  }

  if homes.are_none() or priority == :fewest_cuts {
    if perfect_draft(job, with_new, job.sticks_at_hand()) is some(draft) {
      drafts.push(pack(start(draft, job, homes, [], strategies[0]), job, homes, strategies[0]))
    }
  }

  drafts
}

// An offer has the units that the sticks at hand may take before the away sticks keep their own.
fn pack_for_each_offer(
  beginning: Draft,
  job: Job,
  homes: Homes,
  offers: [List<Size>],
  strategy: Strategy,
) -> List<Draft> {
  offers.map(offer => pack(start(beginning, job, homes, offer, strategy), job, homes, strategy))
}

// In each draft, moves to the sticks at hand whatever has no need to wait.
fn recalled(take drafts: List<Draft>, job: Job, homes: Homes, lending: Lending) -> List<Draft> {
  if not job.has_away() { return drafts }
  for edit draft in drafts {
    // What's recalled may leave room for something that had none.
    while lending.recall(edit draft, job, homes) and draft.left_out(job).1 > 0 {
      draft = pack(draft, job, homes, strategies[0])
    }
  }

  drafts
}

fn fresh_drafts(job: Job) -> List<Draft> {
  no_homes = Homes(job, Map())
  var drafts = strategies.map(strategy => pack(Draft(job), job, no_homes, strategy))
  if perfect_draft(job, job.units, job.all_sticks()) is some(draft) { drafts.push(draft) }
  drafts
}

// Each stick first keeps all that it can of what it has, and then the rest is poured in.
fn pack(take draft: Draft, job: Job, homes: Homes, strategy: Strategy) -> Draft {
  keep(edit draft, job, homes.anywhere, job.all_sticks(), strategy)
  homes.keep_shared(edit draft, job, strategy, (_, _) => true)
  pour(edit draft, job, draft.unplaced(job.units), job.all_sticks(), strategy)

  // An index is still worth carrying when nothing else in its folder found room.
  for folder in job.indexed_folders {
    if homes.anywhere[folder] is some(home) and not draft.is_placed(folder) {
      draft.put(job, home, folder)
    }
  }

  for folder in draft.unplaced(job.indexed_folders) {
    for number in job.all_sticks().sorted_by(number => not homes.has_part(number, folder)) {
      if not draft.is_placed(folder) { draft.put(job, number, folder) }
    }
  }

  draft
}

// Each try at a rescue packs the whole library again, so their number is limited.
const max_rescues = 12
const units_tried_per_rescue = 3

// Finds ways to carry one more unit by moving others out of its way, without dropping any of them.
fn rescues(draft: Draft, job: Job, homes: Homes) -> List<Draft> {
  if is_nearly_full(draft, job) { return [] }

  room = draft.rooms.sum()
  hopeful = job.units.filter(unit => not draft.is_placed(unit) and job.bytes[unit] <= room)
  for rank, unit in hopeful.sorted_by(unit => -job.bytes[unit]) {
    if rank == units_tried_per_rescue { break }
    found = job.all_sticks().filter_map(number => rescue(draft, job, homes, unit, number))
    if not found.is_empty() { return found }
  }

  []
}

fn rescue(draft: Draft, job: Job, homes: Homes, unit: Size, number: Size) -> Draft? {
  var start = Draft(job)
  if not start.put(job, number, unit) { return none }
  rescued = pack(start, job, homes.as_in(job, draft), Strategy { order: :lumpiest, fit: :tightest })
  keeps_all =
    (job.units + job.indexed_folders).all(at => rescued.is_placed(at) or not draft.is_placed(at))
  if keeps_all { rescued } else { none }
}
