// Tries several ways of dividing the library, and keeps the best.
import ../rules/job { Job }
import ../rules/plan { Plan }
import ./draft { Draft }
import ./pouring { Strategy, pour, strategies }
import ./search { perfect_draft }

pub fn make_plan(job: Job) -> Plan {
  var drafts = strategies.map(strategy => pack(job, strategy))
  if perfect_draft(job) is some(draft) { drafts.push(draft) }
  best = drafts.min_by(draft => (draft.left_out(job), draft.cuts(job))) else panic("no strategies")
  Plan(job, best.proposal)
}

fn pack(job: Job, strategy: Strategy) -> Draft {
  var draft = Draft(job)
  pour(edit draft, job, job.units, job.all_sticks(), strategy)

  // An index is still worth carrying when nothing else in its folder found room.
  for folder in job.indexed_folders {
    for stick in job.all_sticks() {
      if not draft.is_placed(folder) { draft.put(job, stick, folder) }
    }
  }

  draft
}
