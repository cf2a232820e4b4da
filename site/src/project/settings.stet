// The changes to the sticks, and to the choices above the lists.
part of project

// A stick's id picks its color, so a new stick takes the lowest that's free.
pub fn Setup.unused_id(self) -> Size {
  claim every stick in @sticks { stick.id != result }

  var id: Size = 0
  while @sticks.any(stick => stick.id == id) { id += 1 }
  id
}

pub fn Project.save_stick(edit self, stick: Stick) {
  claim @setup.sticks.has(stick) and identical(@record, old @record)
  claim every other in old @setup.sticks { other.id == stick.id or @setup.sticks.has(other) }
  claim if old @setup.has_distinct_ids() { @setup.has_distinct_ids() }

  match @setup.sticks.find_where(other => other.id == stick.id) {
    some(number) => @setup.sticks[number] = stick
    none => @setup.sticks.push(stick)
  }
}

pub fn Project.remove_stick(edit self, id: Size) {
  claim every stick in old @setup.sticks { @setup.sticks.has(stick) == (stick.id != id) }
  claim every other: Size {
    @record.has(other) == (other != id and (old @record).has(other))
      and @strangers.has(other) == (other != id and (old @strangers).has(other))
  }

  claim if old @setup.has_distinct_ids() { @setup.has_distinct_ids() }

  @setup.sticks.retain(stick => stick.id != id)
  @forget_contents(id)
}

pub fn Project.wipe(edit self, id: Size) {
  claim if not old @setup.is_at_hand(id) {
    identical(self, old self)
  } else {
    not @record.has(id) and not @strangers.has(id)
  }

  if @setup.is_at_hand(id) { @forget_contents(id) }
}

fn Project.forget_contents(edit self, id: Size) {
  @record = Frozen.of(@record.filter((other, _) => other != id))
  @strangers = Frozen.of(@strangers.filter((other, _) => other != id))
  @update_round(:news)
}

pub fn Project.set_away(edit self, id: Size, is_away: Bool, showing: Showing) {
  claim identical(@record, old @record)
  claim @setup.sticks.map(stick => stick.id) == old @setup.sticks.map(stick => stick.id)

  // A return leaves the plan as it is, and so does lending a stick that has nothing to do.
  claim every stick in old @setup.sticks {
    if stick.id == id and (not is_away or @is_done(stick.id, showing)) { @basis() == showing.basis }
  }

  number = @setup.sticks.find_where(stick => stick.id == id) else return
  @setup.sticks[number].is_away = is_away
  if is_away {
    @end_repack_if_done(showing)
    @update_round(:lent(id, showing))
  } else {
    @update_round(:returned(showing))
  }
}

pub fn Project.set_notes(edit self, leaves_notes: Bool) {
  @setup.leaves_notes = leaves_notes
  @setup.kept_note_room = 0
  @update_round(:notes_switched)
}

pub fn Project.set_priority(edit self, priority: Priority, showing: Showing) {
  @setup.priority = priority
  @update_round(:priority_chosen(showing))
}

// Repacking is chosen for one round only, so next month things are left where they are again.
fn Project.end_repack_if_done(edit self, showing: Showing) {
  if @setup.priority == :fewest_cuts
      and @setup.sticks.all(stick => stick.is_away or @is_done(stick.id, showing)) {
    @setup.priority = :least_copying
  }
}
