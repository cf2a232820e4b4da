// Makes the plan from its basis, and chooses the one that the page shows.
part of project

// The plan that's on the page, with the basis that gives it again.
pub type Showing { pub readonly plan: Plan, pub readonly basis: Basis }

fn Showing.new(plan: Plan, basis: Basis) -> Showing {
  Showing { plan, basis: Basis { ..basis, were_away: plan.were_away, note_room: plan.note_room() } }
}

// `sticks` are the setup's, with their strangers.
pub fn Basis.plan(self, outline: Frozen<Outline>, sticks: [Stick], setup: Setup) -> Plan {
  // In an older project, only the setup has the room.
  notes: Notes = if setup.leaves_notes { :on(max(@note_room, setup.kept_note_room)) } else { :off }
  make_plan(Job(with_notes(outline, notes), sticks, @were_away), @record.value, @priority)
}

// Plans from another basis. The outline and the sticks are slow to work out, so they're `plan`'s.
fn Project.replan(self, plan: Plan, basis: Basis) -> Plan {
  basis.plan(plan.outline, plan.sticks(), @setup)
}

// `first` is the plan from the project's basis. A new repack is only shown if it's worth it.
pub fn Project.showing(self, first: Plan) -> Showing {
  claim result.plan.has_room_for_notes()
  claim if first.has_room_for_notes() and (@setup.priority == :least_copying or @is_in_round()) {
    identical(result.plan, first)
  }

  chosen = @fit_notes(first)
  is_kept = @is_in_round() and first.has_room_for_notes()
  if @setup.priority == :least_copying or is_kept { return chosen }

  unpacked = Project { ..self, setup: Setup { ..@setup, priority: :least_copying } }
  in_place = unpacked.fit_notes(unpacked.replan(first, unpacked.basis()))
  if is_worth_repacking(chosen.plan, in_place.plan, @record.value) { chosen } else { in_place }
}

// If a note doesn't fit, this plans from what's recorded even during a round, so that the sticks
// which were marked keep what they can.
fn Project.fit_notes(self, first: Plan) -> Showing {
  claim result.plan.has_room_for_notes()
  claim if first.has_room_for_notes() { identical(result.plan, first) }

  if first.has_room_for_notes() { return Showing(first, @basis()) }
  basis = @setup.new_basis(@record)
  start = if basis.were_away == first.were_away { first } else { @replan(first, basis) }
  Showing(make_room_for_notes(start, @record.value, basis.priority), basis)
}
