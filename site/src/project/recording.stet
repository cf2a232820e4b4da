// The changes to what a stick is known to hold: marking it as copied, and checking it.
part of project

// Records every stick that's at hand.
pub fn Project.mark_as_copied(edit self, showing: Showing) {
  claim every id: Size {
    @record.get(id)
      == if @setup.is_at_hand(id) { record_of(showing.plan).get(id) } else { (old @record).get(id) }
  }

  claim identical(@unusable, old @unusable) and identical(@strangers, old @strangers)

  planned = record_of(showing.plan)
  var record = planned.filter((id, _) => @setup.is_at_hand(id))
  for id, files in @record.value {
    invariant every it: Size {
      kept = if _rest.has(it) { none } else { @record.get(it) }
      record.get(it) == if @setup.is_at_hand(it) { planned.get(it) } else { kept }
    }

    if not @setup.is_at_hand(id) { record[id] = files }
  }

  @record = Frozen.of(record)
  @setup.priority = :least_copying
  @setup.kept_note_room = showing.basis.note_room
  @update_round(:all_marked(showing))
}

pub fn Project.mark_one_as_copied(edit self, id: Size, showing: Showing) {
  claim every other: Size {
    other == id or @record.get(other) == (old @record).get(other)
  }

  claim identical(@strangers, old @strangers)
  claim if not old @setup.is_at_hand(id) { identical(self, old self) }

  claim identical(@setup.sticks, old @setup.sticks) and identical(@setup.marks, old @setup.marks)
  claim identical(@listing, old @listing)
  claim identical(self, old self) or @has_same_basis_until_done(showing)
  claim if old @setup.is_at_hand(id) and record_of(showing.plan).get(id) is some(given) {
    @record.get(id) == given
  }

  if not @setup.is_at_hand(id) { return }
  files = planned_for(showing.plan, id) else return
  @record.edit_value(record => record[id] = files)
  @finish_stick(showing)
}

// What follows once a stick is recorded with what the plan gives it.
fn Project.finish_stick(edit self, showing: Showing) {
  claim @has_same_basis_until_done(showing)

  @setup.kept_note_room = showing.basis.note_room
  @end_repack_if_done(showing)
  @update_round(:stick_done(showing))
}

pub fn Project.known_on(self, id: Size) -> Check {
  Check { copies: @record.get(id) else Map(), strangers: @strangers.get(id) else Map() }
}

// Replaces a stick's record with what a listing of it found.
pub fn Project.use_check(edit self, id: Size, found: Listing, showing: Showing) {
  claim every other: Size {
    other == id or @known_on(other) == (old self).known_on(other)
  }

  claim if old @setup.sticks.any(stick => stick.id == id and not stick.is_away) {
    every path: FilePath {
      note = showing.plan.note_for(id)
      @known_on(id)
        .sorts(path, found.get(path)?.size, (old self).known_on(id), @listing.value, note)
    }
  } else {
    identical(self, old self)
  }

  // A clean check leaves the plan as it is.
  claim if record_of(showing.plan) returns planned {
    if is_clean(found, planned.get(id) else Map(), (old self).known_on(id).strangers) {
      identical(self, old self) or @has_same_basis_until_done(showing)
    }
  }

  claim identical(@setup.sticks, old @setup.sticks) and identical(@setup.marks, old @setup.marks)
  claim identical(@listing, old @listing)

  if not @setup.sticks.any(stick => stick.id == id and not stick.is_away) { return }
  known = @known_on(id)
  check = Check(found, known, @listing.value, showing.plan.note_for(id))
  if check == known { return }
  @record.edit_value(record => record[id] = check.copies)
  @strangers.edit_value(strangers => strangers[id] = check.strangers)
  if is_clean(found, planned_for(showing.plan, id) else Map(), known.strangers) {
    @finish_stick(showing)
  } else {
    @end_repack_if_done(showing)
    @update_round(:news)
  }
}
