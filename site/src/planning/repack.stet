// Whether a repack does what its button says.
import ../listing/listing { total_size }
import ../rules/changes { Record, changes_for }
import ../rules/plan { Plan }
import ../rules/tally { Tally, cut_count }

// It has to carry more, or cut fewer folders, or cut as many and copy no more. The planner's own
// figures won't do, since they count the library's folder as a cut, and know nothing of notes.
pub fn is_worth_repacking(repacked: Plan, in_place: Plan, record: Record) -> Bool {
  Tally(repacked).carried_bytes() > Tally(in_place).carried_bytes()
    or cuts_and_copying(repacked, record) <= cuts_and_copying(in_place, record)
}

fn cuts_and_copying(plan: Plan, record: Record) -> (Int, Int) {
  (cut_count(plan), changes_for(plan, record).sum(changes => total_size(changes.to_copy)))
}
