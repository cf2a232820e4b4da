// Where things are already, so that they can be left there.
import ../rules/changes { Record }
import ../rules/job { Job }
import ./draft { Draft }

pub type Homes {
  // For each bundle, the stick that has the most of it: of all, of those at hand and of those away.
  pub readonly sticks: List<Size?>,
  pub readonly at_hand: List<Size?>,
  pub readonly away: List<Size?>,
  // The bytes of each bundle that are up to date. This goes by stick, and then by entry.
  up_to_date: List<List<Int>>,
}

pub fn Homes.new(job: Job, record: Record) -> Homes {
  var sticks: List<Size?> = List.filled(job.outline.size(), none)
  var at_hand = sticks, away = sticks
  var up_to_date = job.sticks.map(_ => List.filled(job.outline.size(), 0))
  for stick in job.all_sticks() {
    files = record.get(job.sticks[stick].id) else continue
    edit peers = if job.sticks[stick].is_away { away } else { at_hand }
    for path, held in files {
      if held.note is not none { continue }
      at = job.outline.library.find(path) else continue
      listed = job.outline.library.entries[at].version else continue
      anchor = job.outline.anchor(at)
      if held.matches(listed) { up_to_date[stick][anchor] += held.size }
      if has_more(up_to_date, anchor, stick, sticks[anchor]) { sticks[anchor] = stick }
      if has_more(up_to_date, anchor, stick, peers[anchor]) { peers[anchor] = stick }
    }
  }

  Homes { sticks, at_hand, away, up_to_date }
}

fn has_more(up_to_date: [List<Int>], anchor: Size, stick: Size, best: Size?) -> Bool {
  up_to_date[stick][anchor] > up_to_date[best else return true][anchor]
}

pub fn Homes.are_none(self) -> Bool { @sticks.all(home => home is none) }

pub fn Homes.bytes_to_copy(self, job: Job, draft: Draft, bundles: [Size]) -> Int {
  var total = 0
  for stick, present in @up_to_date {
    for at in bundles {
      if draft.holds(stick, at) { total += job.bytes[at] - present[at] }
    }
  }

  total
}
