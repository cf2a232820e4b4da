// The sticks while they're being filled. A Load keeps the rules for one stick, and this keeps the
// rules between them.
import ./job { Job }
import ./load { Load, held_with_anchor, no_new_places }
import ./outline { Outline, brings_one_indivisible }

pub type Loading { pub readonly outline: Frozen<Outline>, pub readonly loads: List<Load> }
  claim every load in @loads { identical(load.outline, @outline) }
  claim are_apart(@outline.value, @loads)

// No loose file and no whole folder is on two sticks.
pub spec fn are_apart(outline: Outline, loads: [Load]) -> Bool {
  every one in 0..loads.size {
    every other in 0..loads.size {
      every at in 0..outline.size() {
        if loads[one].holds(at) and loads[other].holds(at) {
          one == other or not outline.is_indivisible(at)
        }
      }
    }
  }
}

pub fn Loading.new(job: Job) -> Loading {
  claim result.is_for(job)

  Loading { outline: job.outline, loads: job.sticks.map(stick => Load(job.outline, stick)) }
}

pub spec fn Loading.is_for(self, job: Job) -> Bool {
  identical(@outline, job.outline)
    and @loads.size == job.sticks.size
    and every at, load in @loads { identical(load.stick, job.sticks[at]) }
}

pub spec fn Loading.grew_from(self, earlier: Loading) -> Bool {
  @loads.size == earlier.loads.size
    and identical(@outline, earlier.outline)
    and every at, load in @loads { load.grew_from(earlier.loads[at]) }
}

// Puts an entry on a stick with all that goes with it, if the rules allow that.
pub fn Loading.place(edit self, stick: Size, entry: Size) {
  require stick < @loads.size
  claim @grew_from(old self)
  claim if @outline.goes_with(entry, entry) and old @loads[stick].has_place_for(entry) {
    @carries(entry)
  }

  if entry >= @outline.size() { return }
  anchor = @outline.anchor(entry)
  prove every load in @loads {
    if @outline.is_chosen(entry) { load.holds(entry) == load.holds(anchor) }
  } by {
    held_with_anchor(load, entry)
  }

  if @outline.is_indivisible(anchor) and @carries(anchor) { return }
  proof brings_one_indivisible(@outline.value, entry)
  _ = @loads[stick].add(entry)
}

pub fn Loading.carries(self, at: Size) -> Bool { @loads.any(load => load.holds(at)) }

// Puts each chosen file that's on no stick on the first that has a place for it.
pub fn Loading.place_the_rest(edit self, job: Job) {
  proved require @is_for(job)
  claim @grew_from(old self) and every at in 0..@outline.size() { @is_settled(at) }

  for file in 0..job.outline.size() {
    invariant @grew_from(old self) and every at in 0..file { @is_settled(at) }

    spec before = self
    if job.outline.is_chosen_file(file) { @place_anywhere(job, file) }
    prove every at in 0..file { @is_settled(at) } by { stays_settled(self, before, at) }
  }
}

fn Loading.place_anywhere(edit self, job: Job, file: Size) {
  proved require @is_for(job) and @outline.goes_with(file, file)
  claim @grew_from(old self) and @is_settled(file)

  for stick in 0..@loads.size {
    invariant @grew_from(old self)
    invariant @carries(file) or every tried in 0..stick { not @loads[tried].has_place_for(file) }

    if @carries(file) { return }
    spec before = self
    if job.has_place_on(stick, @loads[stick], file) { @place(stick, file) }
    proof stays_settled(self, before, file)
  }
}

// A chosen file is settled once it's on a stick, or no stick has a place for it.
pub spec fn Loading.is_settled(self, at: Size) -> Bool {
  if at < @outline.size() and @outline.is_chosen_file(at) {
    @carries(at) or every load in @loads { not load.has_place_for(at) }
  }
}

proof fn stays_settled(later: Loading, earlier: Loading, at: Size) {
  require later.grew_from(earlier)
  claim every stick, load in later.loads {
    if load.has_place_for(at) { earlier.loads[stick].has_place_for(at) }
  } by {
    no_new_places(load, earlier.loads[stick], at)
  }

  claim if earlier.carries(at) { later.carries(at) }
  claim if earlier.is_settled(at) { later.is_settled(at) }
}
