// Whether a repack does what its button says.
import ../listing/listing { total_size }
import ../rules/changes { Record, changes_for }
import ../rules/plan { Plan }
import ../rules/tally { Tally, cut_count }

// It has to carry more, or cut fewer folders, or cut as many and copy no more. The planner's own
// figures won't do, since they count the library's folder as a cut, and know nothing of notes.
pub fn is_worth_repacking(repacked: Plan, in_place: Plan, record: Record) -> Bool {
  if Tally(repacked).carried_bytes() > Tally(in_place).carried_bytes() { return true }
  (cuts, usual_cuts) = (cut_count(repacked), cut_count(in_place))
  if cuts != usual_cuts { return cuts < usual_cuts }

  // The page's total leaves out what's waiting, so neither that nor the whole may grow.
  (bytes, usual_bytes) = (copying(repacked, record), copying(in_place, record))
  bytes.in_all <= usual_bytes.in_all and bytes.at_hand <= usual_bytes.at_hand
}

data Copying { in_all: Int = 0, at_hand: Int = 0 }

fn copying(plan: Plan, record: Record) -> Copying {
  var bytes = Copying {}
  for number, changes in changes_for(plan, record) {
    size = total_size(changes.to_copy)
    bytes.in_all += size
    if not plan.loads[number].stick.is_away { bytes.at_hand += size }
  }

  bytes
}
