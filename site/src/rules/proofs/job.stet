// How the sums in a Job change at each step of their loops.
part of job

proof fn bundles_grow(outline: Outline, stick: Stick, at: Size) {
  require at < outline.size()
  claim every anchor in 0..outline.size() {
    space_of(outline, stick, part => is_in_bundle(outline, part, anchor, at + 1))
      == space_of(outline, stick, part => is_in_bundle(outline, part, anchor, at))
        + if is_in_bundle(outline, at, anchor, at + 1) {
          space_of(outline, stick, part => part == at)
        } else {
          0
        }
  }
}

// A climb from `entry` has got to `at`, and all the other folders above the entry are still ahead.
spec fn has_climbed(outline: Outline, entry: Size, at: Size) -> Bool {
  every it in 0..=at {
    outline.library.is_within(entry, it) == outline.library.is_within(at, it)
  }
}

proof fn lacking_grows(job: Job, stick: Stick, entry: Size, held: Set<Size>, at: Size, next: Int) {
  require at < job.outline.size() and has_climbed(job.outline.value, entry, at)

  require next == if at == root { 0 } else { job.outline.parent(at) + 1 }

  outline = job.outline.value
  claim every it in next..at { not outline.library.is_within(entry, it) }
  claim space_of(outline, stick, part => job.is_lacking(part, entry, held, next))
    == space_of(outline, stick, part => job.is_lacking(part, entry, held, at + 1))
      + if held.has(at) {
        0
      } else {
        space_of(outline, stick, part => is_in_bundle(outline, part, at, outline.size()))
      }

  if held.has(at) {
    same_space(
      outline,
      stick,
      part => job.is_lacking(part, entry, held, at + 1),
      part => job.is_lacking(part, entry, held, next),
    )
  } else {
    spaces_add(
      outline,
      stick,
      part => job.is_lacking(part, entry, held, at + 1),
      part => is_in_bundle(outline, part, at, outline.size()),
      part => job.is_lacking(part, entry, held, next),
    )
  }
}

proof fn lacking_is_the_rest(job: Job, load: Load, entry: Size) {
  require identical(load.outline, job.outline)

  (outline, stick, held) = (job.outline.value, load.stick, load.held.keys())
  claim space_of(outline, stick, part => load.would_hold(part, entry))
    == load.used + space_of(outline, stick, part => job.is_lacking(part, entry, load.held, 0))

  prove every at in 0..outline.size() {
    if outline.is_chosen(at) { load.holds(at) == load.holds(outline.anchor_of(at)) }
  } by {
    held_with_anchor(load, at)
  }

  space_of_list(outline, stick, held)
  spaces_add(
    outline,
    stick,
    part => is_among(part, held),
    part => job.is_lacking(part, entry, load.held, 0),
    part => load.would_hold(part, entry),
  )
}
