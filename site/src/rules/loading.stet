// The sticks while they're being filled. A Load keeps the rules for one stick, and this keeps the
// rule between them.
import ./job { Job }
import ./load { Load }
import ./outline { Outline, brings_one_indivisible }

pub type Loading { pub readonly outline: Frozen<Outline>, pub readonly loads: List<Load> }
  claim every load in @loads { identical(load.outline, @outline) }
  claim are_apart(@outline.value, @loads)

// No loose file and no whole folder is on two sticks.
pub spec fn are_apart(outline: Outline, loads: [Load]) -> Bool {
  every one in 0..loads.size {
    every other in 0..loads.size {
      every at in 0..outline.size() {
        if loads[one].holds(at) and loads[other].holds(at) {
          one == other or not outline.is_indivisible(at)
        }
      }
    }
  }
}

pub fn Loading.new(job: Job) -> Loading {
  claim result.is_for(job)

  Loading { outline: job.outline, loads: job.sticks.map(stick => Load(job.outline, stick)) }
}

pub spec fn Loading.is_for(self, job: Job) -> Bool {
  identical(@outline, job.outline)
    and @loads.size == job.sticks.size
    and every at, load in @loads { identical(load.stick, job.sticks[at]) }
}

// Puts an entry on a stick with all that goes with it, if the rules allow that.
pub fn Loading.place(edit self, stick: Size, entry: Size) {
  claim @loads.size == old @loads.size and identical(@outline, old @outline)
  claim every at, load in @loads { load.grew_from(old @loads[at]) }

  if entry >= @outline.size() { return }
  anchor = @outline.anchor(entry)
  if @outline.is_indivisible(anchor) and @carries(anchor) { return }
  proof brings_one_indivisible(@outline.value, entry)
  _ = @loads[stick].add(entry)
}

pub fn Loading.carries(self, at: Size) -> Bool { @loads.any(load => load.holds(at)) }
