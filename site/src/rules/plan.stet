// The finished division of the library, from which everything on the page is drawn.
import ../listing/listing { Listing, folder_of, is_folder_in, is_under, name_of }
import ./bundle { Obstacle, same_space, space_of }
import ./job { Job }
import ./library { Library, root }
import ./load {
  Load, accepts, index_goes_with_every_piece, nothing_refused_is_held, whole_folder_is_never_split,
}
import ./loading { Loading, are_apart, is_kept_at_hand, stays_settled }
import ./marks { Marks }
import ./notes { Note, is_note_for, notes_for }
import ./outline { Outline, anchor_has_same_company }
import ./stick { Objection, Stick }

part promises

// `space` counts all that has to go with the file.
pub type Reason = no_sticks | too_large(space: Int) | refused(Obstacle) | no_room(space: Int)

pub type Plan {
  pub readonly outline: Frozen<Outline>,
  // This is the Job's. To know where a stick is now, ask the stick.
  pub readonly were_away: List<Size>,
  pub readonly loads: List<Load>,
  pub readonly left_out: Map<Size, Reason>,
  // Each load's note, if it has one.
  pub readonly notes: List<Note?>,
}
  claim every load in @loads { identical(load.outline, @outline) }
  claim are_apart(@outline.value, @loads)
  claim every at, _ in @left_out { at < @outline.size() }
  // Every chosen file is either on a stick or left out with a reason, and never both.
  claim every at in 0..@outline.size() {
    @left_out.has(at) == (@outline.is_chosen_file(at) and not any load in @loads { load.holds(at) })
  }
  // Nothing is left out that some stick has a place for.
  claim every at, _ in @left_out {
    every load in @loads { not load.has_place_for(at) }
  }
  claim every at, reason in @left_out {
    is_true(reason, @outline.value, @loads.map(load => load.stick), at)
  }
  claim @notes.size == @loads.size
  claim every number, load in @loads { is_note_for(@notes[number], @outline.value, load) }

spec fn is_true(reason: Reason, outline: Outline, sticks: [Stick], file: Size) -> Bool {
  match reason {
    :no_sticks => sticks.is_empty()
    // Even empty, every stick is too small.
    :too_large(space) => (any stick in sticks { space == need(outline, stick, file) })
      and every stick in sticks { stick.capacity < min(space, need(outline, stick, file)) }
    // A stick that's large enough is kept from taking it by strangers.
    :refused(obstacle)
      if obstacle.objection is :clash(_, _) | :filled_by_strangers(_) => outline.goes_with(
        obstacle.entry, file,
      )
        and any stick in sticks {
          need(outline, stick, file) <= stick.capacity
            and stick.objection_to(outline, obstacle.entry) == obstacle.objection
        }
    // There are sticks that are large enough, and all of them refuse what's named, for that cause.
    :refused(obstacle) => outline.goes_with(obstacle.entry, file)
      and (any stick in sticks { need(outline, stick, file) <= stick.capacity })
      and every stick in sticks {
        stick.capacity < need(outline, stick, file)
          or stick.objection_to(outline, obstacle.entry) == obstacle.objection
      }
    // Some stick would take it, if that were empty.
    :no_room(space) => any stick in sticks {
      accepts(outline, stick, file)
        and space == need(outline, stick, file)
        and space <= stick.capacity
    }
  }
}

// The room that a file needs on an empty stick.
spec fn need(outline: Outline, stick: Stick, file: Size) -> Int {
  space_of(outline, stick, part => outline.goes_with(part, file))
}

// Carries out as much of a proposal as the rules allow, and then adds whatever else still fits. A
// proposal has a list of entries for each stick. The files in `to_keep` are offered to the sticks
// at hand before any other is given anything.
pub fn Plan.new(job: Job, proposal: [List<Size>], to_keep: [Size] = []) -> Plan {
  require every at in to_keep { at < job.outline.size() and job.outline.is_chosen_file(at) }
  claim every at in to_keep { is_kept_at_hand(result.loads, job.were_away, at) }
  claim identical(result.outline, job.outline) and result.loads.size == job.sticks.size
  claim identical(result.were_away, job.were_away)
  claim every number in 0..job.sticks.size {
    identical(result.loads[number].stick, job.sticks[number])
  }

  var loading = Loading(job)
  loading.follow(proposal, was_away: false)
  loading.keep_at_hand(job, to_keep)
  spec at_hand = loading
  loading.follow(proposal, was_away: true)
  loading.place_the_rest(job)
  prove every at in to_keep { is_kept_at_hand(loading.loads, job.were_away, at) } by {
    stays_settled(loading, at_hand, at)
  }

  // The files of a whole folder share one reason, which is worked out once.
  var left_out = Map<Size, Reason>(), by_anchor = Map<Size, Reason>()
  for at in 0..job.outline.size() {
    invariant every it: Size {
      left_out.has(it) == (it < at and job.outline.is_chosen_file(it) and not loading.carries(it))
    }

    invariant every it, reason in left_out { is_true(reason, job.outline.value, job.sticks, it) }
    invariant every it, reason in by_anchor { is_true(reason, job.outline.value, job.sticks, it) }

    if job.outline.is_chosen_file(at) and not loading.carries(at) {
      anchor = job.outline.anchor(at)
      reason = by_anchor.get(anchor) else reason_for(job, anchor)
      proof anchors_reason_holds(reason, job.outline.value, job.sticks, at, anchor)
      if anchor != at { by_anchor[anchor] = reason }
      left_out[at] = reason
    }
  }

  notes = notes_for(job.outline.value, loading.loads)
  Plan { outline: job.outline, were_away: job.were_away, loads: loading.loads, left_out, notes }
}

// A file or a whole folder that's on two sticks is in some folder's index.
pub proof fn only_indexes_are_repeated(plan: Plan, at: Size, one: Size, other: Size) {
  require one < other < plan.loads.size and at < plan.outline.size()
  require plan.loads[one].holds(at) and plan.loads[other].holds(at)
  require plan.outline.library.entries[at].is_file()
    or plan.outline.is_marked_whole(at)
    or plan.outline.roles[at] == :bound
  claim any index in 0..plan.outline.size() {
    plan.outline.is_index(index) and plan.outline.library.is_within(at, index)
  }

  decreases at

  prove plan.outline.roles[at] == :bound

  if not plan.outline.is_index(at) {
    only_indexes_are_repeated(plan, plan.outline.parent(at), one, other)
  }
}

fn reason_for(job: Job, anchor: Size) -> Reason {
  claim is_true(result, job.outline.value, job.sticks, anchor)

  sticks = job.all_sticks()
  needs = sticks.map(number => job.alone_on(number, anchor))
  largest = sticks.max_by(number => job.sticks[number].capacity) else return :no_sticks
  fitting = sticks.filter(number => needs[number].space <= job.sticks[number].capacity)
  best = fitting
      .map(number => needs[number])
      .min_by(need => (Int(blame_for(need.obstacle?.objection)), need.space))
    else return :too_large(needs[largest].space)
  obstacle = best.obstacle else return :no_room(best.space)

  // If the best stick's format is in the way, then so is that of each stick that's large enough.
  prove every number in fitting {
    Int(blame_for(obstacle.objection)) <= Int(blame_for(needs[number].obstacle?.objection))
  }

  prove every number in fitting {
    blame_for(obstacle.objection) != :format
      or job.sticks[number].objection_to(job.outline.value, obstacle.entry) == obstacle.objection
  }

  :refused(obstacle)
}

// Of the sticks' answers, the first in this order is given as the reason. So a clash is always
// named, and a format is blamed only if nothing else is in the way on any stick.
type Blame = clash | lack_of_room | filled_by_strangers | format

table blame_for(objection: Objection?) -> Blame {
  some(:clash(_, _))            => :clash
  none                          => :lack_of_room
  some(:filled_by_strangers(_)) => :filled_by_strangers
  else                          => :format
}

proof fn anchors_reason_holds(
  reason: Reason,
  outline: Outline,
  sticks: [Stick],
  file: Size,
  anchor: Size,
) {
  require file < outline.size() and anchor == outline.anchor_of(file)
  require is_true(reason, outline, sticks, anchor)
  claim is_true(reason, outline, sticks, file)

  anchor_has_same_company(outline, file)
  prove every stick in sticks { need(outline, stick, file) == need(outline, stick, anchor) }
}

pub fn Plan.all_sticks(self) -> List<Size> { List.filled_by(@loads.size, number => number) }

pub fn Plan.sticks(self) -> List<Stick> { @loads.map(load => load.stick) }

pub fn Plan.note_for(self, id: Size) -> Note? {
  @notes[try @loads.find_where(load => load.stick.id == id)]
}

// The bytes that are set aside for a note on each stick. With no sticks, none are.
pub fn Plan.note_room(self) -> Size {
  if @loads.is_empty() { 0 } else { @outline.notes.room() }
}

// The room that a stick's load takes, with as much of its note as wasn't set aside for.
pub fn Plan.used(self, number: Size) -> Int {
  load = @loads[number]
  note = @notes[number] else return load.used
  load.used + max(0, load.stick.space_for_size(note.text.size) - load.note_space())
}

pub fn Plan.room(self, number: Size) -> Int { @loads[number].stick.room() - @used(number) }

pub fn Plan.has_room_for_notes(self) -> Bool { @all_sticks().all(number => @room(number) >= 0) }

// The sticks that have an entry, or any part of it.
pub fn Plan.holders(self, at: Size) -> List<Size> {
  @all_sticks().filter(number => @loads[number].holds(at))
}

// Whether a folder is divided among sticks. An index folder is only repeated on them.
pub fn Plan.is_cut(self, at: Size) -> Bool {
  @outline.roles[at] == :free and @loads.count(load => load.holds(at)) > 1
}
