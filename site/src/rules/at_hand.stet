// Which files mustn't be sent to wait for a stick that's away, so long as there's a place at hand.
import ./changes { Record, has_copy }
import ./job { Job }
import ./load { Load }
import ./outline { Outline }
import ./stick { Stick }

// An index that an away stick has too is only a repeat, and goes where its folder's pieces do.
pub fn belongs_at_hand(
  outline: Outline,
  sticks: [Stick],
  were_away: [Size],
  record: Record,
  at: Size,
) -> Bool {
  path = outline.library.entries[at].path
  outline.is_chosen_file(at)
    and sticks.any(stick => not were_away.has(stick.id) and has_copy(record, stick.id, path))
    and (outline.is_indivisible(outline.anchor(at))
      or not sticks.any(stick => were_away.has(stick.id) and has_copy(record, stick.id, path)))
}

// A stick is recorded with a file as it's listed, so the file doesn't wait for that stick.
pub fn is_already_on(outline: Outline, record: Record, id: Size, at: Size) -> Bool {
  entry = outline.library.entries[at]
  entry.version is some(listed)
    and record.get(id)?.get(entry.path) is some(held)
    and held.matches(listed)
}

pub fn is_left_in_place(outline: Outline, loads: [Load], record: Record, at: Size) -> Bool {
  loads.any(load => load.holds(at) and is_already_on(outline, record, load.stick.id, at))
}

pub fn files_to_keep_at_hand(job: Job, record: Record) -> List<Size> {
  claim every at in result { at < job.outline.size() and job.outline.is_chosen_file(at) }
  claim every at in 0..job.outline.size() {
    result.has(at)
      == (job.has_away()
        and belongs_at_hand(job.outline.value, job.sticks, job.were_away, record, at))
  }

  if not job.has_away() { return [] }
  job.outline.positions_where(
    at => belongs_at_hand(job.outline.value, job.sticks, job.were_away, record, at)
  )
}
