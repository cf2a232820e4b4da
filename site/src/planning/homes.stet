// Where things are already, so that they can be left there.
import ../rules/changes { Record }
import ../rules/job { Job }
import ./draft { Draft }

pub type Homes {
  // For each bundle, the stick that has the most of it.
  pub readonly sticks: List<Size?>,
  // The bytes of each bundle that are up to date. This goes by stick, and then by entry.
  up_to_date: List<List<Int>>,
}

pub fn Homes.new(job: Job, record: Record) -> Homes {
  var sticks: List<Size?> = List.filled(job.outline.size(), none)
  var up_to_date = job.sticks.map(_ => List.filled(job.outline.size(), 0))
  for stick in job.all_sticks() {
    files = record.get(job.sticks[stick].id) else continue
    for path, held in files {
      at = job.outline.library.find(path) else continue
      listed = job.outline.library.entries[at].version else continue
      anchor = job.outline.anchor(at)
      if held.matches(listed) { up_to_date[stick][anchor] += held.size }
      if sticks[anchor] is some(best) and up_to_date[best][anchor] >= up_to_date[stick][anchor] {
        continue
      }

      sticks[anchor] = stick
    }
  }

  Homes { sticks, up_to_date }
}

pub fn Homes.are_none(self) -> Bool { @sticks.all(home => home is none) }

pub fn Homes.bytes_to_copy(self, job: Job, draft: Draft) -> Int {
  var total = 0
  for stick, present in @up_to_date {
    for at, bytes in job.bytes {
      if draft.holds(stick, at) { total += bytes - present[at] }
    }
  }

  total
}
