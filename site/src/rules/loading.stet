// The sticks while they're being filled. A Load keeps the rules for one stick, and this keeps the
// rules between them.
import ./job { Job }
import ./load { Load, held_with_anchor, no_new_places }
import ./outline { Outline, brings_one_indivisible }

pub type Loading {
  pub readonly outline: Frozen<Outline>,
  pub readonly were_away: List<Size>,
  pub readonly loads: List<Load>,
}
  claim every load in @loads { identical(load.outline, @outline) }
  claim are_apart(@outline.value, @loads)

// No loose file and no whole folder is on two sticks.
pub spec fn are_apart(outline: Outline, loads: [Load]) -> Bool {
  every one in 0..loads.size {
    every other in 0..loads.size {
      every at in 0..outline.size() {
        if loads[one].holds(at) and loads[other].holds(at) {
          one == other or not outline.is_indivisible(at)
        }
      }
    }
  }
}

pub fn Loading.new(job: Job) -> Loading {
  claim result.is_for(job)

  Loading {
    outline: job.outline,
    were_away: job.were_away,
    loads: job.sticks.map(stick => Load(job.outline, stick)),
  }
}

pub spec fn Loading.is_for(self, job: Job) -> Bool {
  identical(@outline, job.outline)
    and identical(@were_away, job.were_away)
    and @loads.size == job.sticks.size
    and every number, load in @loads { identical(load.stick, job.sticks[number]) }
}

pub spec fn Loading.grew_from(self, earlier: Loading) -> Bool {
  @loads.size == earlier.loads.size
    and identical(@outline, earlier.outline)
    and identical(@were_away, earlier.were_away)
    and every number, load in @loads { load.grew_from(earlier.loads[number]) }
}

// Puts an entry on a stick with all that goes with it, if the rules allow that.
pub fn Loading.place(edit self, number: Size, entry: Size) {
  require number < @loads.size
  claim @grew_from(old self)
  claim every other, load in @loads { other == number or identical(load, (old @loads)[other]) }
  claim if @outline.goes_with(entry, entry) and old @loads[number].has_place_for(entry) {
    @carries(entry)
  }

  if entry >= @outline.size() { return }
  anchor = @outline.anchor(entry)
  prove every load in @loads {
    if @outline.is_chosen(entry) { load.holds(entry) == load.holds(anchor) }
  } by {
    held_with_anchor(load, entry)
  }

  if @outline.is_indivisible(anchor) and @carries(anchor) { return }
  proof brings_one_indivisible(@outline.value, entry)
  _ = @loads[number].add(entry)
}

fn Loading.was_away(self, number: Size) -> Bool { @were_away.has(@loads[number].stick.id) }

// Places what's proposed for the sticks that were away, or for those that weren't.
pub fn Loading.follow(edit self, proposal: [List<Size>], was_away: Bool) {
  claim @grew_from(old self)
  claim if not was_away and old @has_nothing_away() { @has_nothing_away() }

  for number in 0..@loads.size {
    if @was_away(number) != was_away { continue }
    for entry in proposal[number] { @place(number, entry) }
  }
}

pub spec fn Loading.has_nothing_away(self) -> Bool {
  every load in @loads { not @were_away.has(load.stick.id) or load.held.is_empty() }
}

// A file is on a stick at hand, or none of those has a place for it.
pub spec fn is_kept_at_hand(loads: [Load], were_away: [Size], at: Size) -> Bool {
  (any load in loads { not were_away.has(load.stick.id) and load.holds(at) })
    or every load in loads { were_away.has(load.stick.id) or not load.has_place_for(at) }
}

pub fn Loading.keep_at_hand(edit self, job: Job, files: [Size]) {
  proved require @is_for(job) and @has_nothing_away()
  proved require every at in files { at < @outline.size() and @outline.is_chosen_file(at) }
  claim @grew_from(old self) and every at in files { is_kept_at_hand(@loads, @were_away, at) }

  for done, file in files {
    invariant @grew_from(old self) and @has_nothing_away()
    invariant every at in files[..done] { is_kept_at_hand(@loads, @were_away, at) }

    spec before = self
    @place_anywhere(job, file, may_wait: false)
    prove every at in files[..done] { is_kept_at_hand(@loads, @were_away, at) } by {
      stays_settled(self, before, at)
    }
  }
}

pub fn Loading.carries(self, at: Size) -> Bool { @loads.any(load => load.holds(at)) }

// Puts each chosen file that's on no stick on the first that has a place for it.
pub fn Loading.place_the_rest(edit self, job: Job) {
  proved require @is_for(job)
  claim @grew_from(old self) and every at in 0..@outline.size() { @is_settled(at) }

  for file in 0..job.outline.size() {
    invariant @grew_from(old self) and every at in 0..file { @is_settled(at) }

    spec before = self
    if job.outline.is_chosen_file(file) { @place_anywhere(job, file, may_wait: true) }
    prove every at in 0..file { @is_settled(at) } by { stays_settled(self, before, at) }
  }
}

fn Loading.place_anywhere(edit self, job: Job, file: Size, may_wait: Bool) {
  proved require @is_for(job) and @outline.goes_with(file, file)
  proved require may_wait or @has_nothing_away()
  claim @grew_from(old self)
  claim if may_wait {
    @is_settled(file)
  } else {
    @has_nothing_away() and is_kept_at_hand(@loads, @were_away, file)
  }

  for number in 0..@loads.size {
    invariant @grew_from(old self) and (may_wait or @has_nothing_away())
    invariant @carries(file) or every tried in 0..number {
      (@was_away(tried) and not may_wait) or not @loads[tried].has_place_for(file)
    }

    if @carries(file) { return }
    if @was_away(number) and not may_wait { continue }
    spec before = self
    if job.has_place_on(number, @loads[number], file) { @place(number, file) }
    proof stays_settled(self, before, file)
  }
}

// A chosen file is settled once it's on a stick, or no stick has a place for it.
pub spec fn Loading.is_settled(self, at: Size) -> Bool {
  if at < @outline.size() and @outline.is_chosen_file(at) {
    @carries(at) or every load in @loads { not load.has_place_for(at) }
  }
}

pub proof fn stays_settled(later: Loading, earlier: Loading, at: Size) {
  require later.grew_from(earlier)
  claim every number, load in later.loads {
    if load.has_place_for(at) { earlier.loads[number].has_place_for(at) }
  } by {
    no_new_places(load, earlier.loads[number], at)
  }

  claim if earlier.carries(at) { later.carries(at) }
  claim if earlier.is_settled(at) { later.is_settled(at) }
  claim if is_kept_at_hand(earlier.loads, earlier.were_away, at) {
    is_kept_at_hand(later.loads, later.were_away, at)
  }
}
