// Whether a repack does what its button says.
import ../listing/listing { total_size }
import ../rules/changes { Record, changes_for }
import ../rules/plan { Plan }
import ../rules/tally { Tally, cut_count }

// It has to carry more, or cut fewer folders, or cut as many and copy no more. The planner's own
// figures won't do, since they count the library's folder as a cut, and know nothing of notes.
// `away` has the ids of the sticks that are away now.
pub fn is_worth_repacking(repacked: Plan, in_place: Plan, record: Record, away: [Size]) -> Bool {
  if Tally(repacked).carried_bytes() > Tally(in_place).carried_bytes() { return true }
  (cuts, usual_cuts) = (cut_count(repacked), cut_count(in_place))
  if cuts != usual_cuts { return cuts < usual_cuts }

  // The page's total leaves out what's waiting, so neither that nor the whole may grow.
  copying(repacked, record, []) <= copying(in_place, record, [])
    and copying(repacked, record, away) <= copying(in_place, record, away)
}

fn copying(plan: Plan, record: Record, except: [Size]) -> Int {
  changes = changes_for(plan, record)
  plan.all_sticks()
    .filter(at => not except.has(plan.loads[at].stick.id))
    .sum(at => total_size(changes[at].to_copy))
}
