// Chooses the best of the planner's drafts.
import ../rules/job { Job }
import ./draft { Draft }
import ./homes { Homes }
import ./lending { Lending, bytes_away }
import ./planner { Priority }

// Carrying the most comes first, then leaving things at hand or away as they are, and then the
// costs, in their order. A tie goes to the earlier draft.
pub fn best_of(
  take drafts: List<Draft>,
  job: Job,
  homes: Homes,
  lending: Lending,
  priority: Priority,
) -> Draft? {
  allowed = try most_to_leave_out(drafts, job)
  drafts.retain(draft => draft.left_out(job) <= allowed)
  is_first_plan = homes.are_none()
  drafts.min_by(draft => {
    costs = Costs(draft, job, homes)
    in_order = if is_first_plan { costs.for_first_plan() } else { costs.for_update(priority) }
    (lending.displaced(job, homes, draft), in_order)
  })
}

// The bytes and the number of bundles that a draft may leave out, and still be in the running.
fn most_to_leave_out(drafts: [Draft], job: Job) -> (Int, Int)? {
  fullest = try drafts.min_by(draft => draft.left_out(job))
  (bytes, bundles) = fullest.left_out(job)

  // When the library overflows anyway, a few more bytes aren't worth any cuts or copying.
  overflows = is_nearly_full(fullest, job) and bytes > sliver(job)
  (if overflows { bytes + sliver(job) } else { bytes }, bundles)
}

// Half a percent of what the sticks hold.
fn sliver(job: Job) -> Int { job.sticks.sum(stick => stick.room()) / 200 }

pub fn is_nearly_full(draft: Draft, job: Job) -> Bool { draft.rooms.sum() < sliver(job) }

// What counts against a draft. Less of each is better.
data Costs {
  // The folders that are cut, and the parts that they're in.
  cuts: Int,
  parts: Int,
  // The bytes to copy. While a stick is away, the indexes' are counted apart and matter less, so
  // that whether something waits goes by the cuts, and not by the indexes that it would bring
  // along.
  copying: Int,
  index_copying: Int,
  // The units that leave their sticks, which the bytes don't show for a file that has changed.
  // Those that two sticks share are counted again by themselves.
  moves: Int,
  shared_moves: Int,
  // The bytes that are given to the sticks that are away.
  bytes_away: Int,
}

fn Costs.new(draft: Draft, job: Job, homes: Homes) -> Costs {
  (cuts, parts) = draft.cuts(job)
  units = homes.bytes_to_copy(job, draft, job.units)
  indexes = homes.bytes_to_copy(job, draft, job.indexed_folders)
  (copying, index_copying) = if job.has_away() { (units, indexes) } else { (units + indexes, 0) }
  (shared_moves, moves) = homes.moves(job, draft)
  Costs {
    cuts,
    parts,
    copying,
    index_copying,
    moves,
    shared_moves,
    bytes_away: bytes_away(job, draft),
  }
}

// These two list the costs from the one that matters most. In a first plan everything has to be
// copied and nothing can move, so the priority doesn't come into it.
fn Costs.for_first_plan(self) -> List<Int> {
  [@cuts, @bytes_away, @parts, @copying, @index_copying]
}

fn Costs.for_update(self, priority: Priority) -> List<Int> {
  main: List<Int> = match priority {
    :least_copying => [@copying, @shared_moves, @moves, @cuts]
    :fewest_cuts => [@cuts, @copying, @shared_moves, @moves]
  }

  main + [@bytes_away, @index_copying, @parts]
}
