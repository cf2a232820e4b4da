// When the plan is kept, and when the page plans again. Nothing else changes a project's round.
//
// A round counts only while the setup is the one that it was made for. So a change to a mark, a
// stick or the priority needs no event to have the page plan again, and changing it back takes the
// round up where it was.
part of project

// What has just been done to a project, with the plan that was showing at the time.
type Event =
  // One stick was marked as copied, or had a clean check.
  | stick_done(read Showing)
  | all_marked(read Showing)
  | lent(id: Size, showing: read Showing)
  | returned(read Showing)
  | priority_chosen(read Showing)
  | notes_switched
  // A listing was used, and `keeps_plan_for` held of it.
  | same_listing
  // Any other listing, a check that found something, or a stick that was wiped or removed.
  | news

fn Project.update_round(edit self, event: Event) { @round = @round_after(event) }

// With none, the page plans again from what's recorded. A new round keeps the plan that was
// showing. The old one, `@round`, keeps its plan only if the event left the setup as it was.
fn Project.round_after(self, event: Event) -> Round? {
  match event {
    :stick_done(showing) => if @is_carried_out(showing) { none } else { @new_round(showing) }
    :all_marked(showing) => if @is_anything_waiting(showing) { @new_round(showing) } else { none }
    :lent(id, showing) => if @is_done(id, showing) { @new_round(showing) } else { @round }
    :returned(showing) => @new_round(showing)
    :priority_chosen(showing) => if @resumes_poor_repack(showing) { none } else { @round }
    :notes_switched => if (@round?.basis.note_room else 0) > 0 { none } else { @round }
    :same_listing => @round.map(round => Round { ..round, setup: @setup.for_planning() })
    :news => none
  }
}

fn Project.new_round(self, showing: Showing) -> Round {
  is_marked = showing.basis.record != @record or @are_all_done(showing)
  Round { basis: showing.basis, setup: @setup.for_planning(), is_marked }
}

// Every stick is done, and a new plan would give none of them anything to do.
fn Project.is_carried_out(self, showing: Showing) -> Bool {
  @are_all_done(showing)
    and record_of(@replan(showing.plan, @setup.new_basis(@record))) == record_of(showing.plan)
}

fn Project.is_anything_waiting(self, showing: Showing) -> Bool {
  @setup.sticks.any(stick => stick.is_away and not @is_done(stick.id, showing))
}

// Going back to a half-done repack takes it up again, but only if what's left of it is worth it.
fn Project.resumes_poor_repack(self, in_place: Showing) -> Bool {
  if @setup.priority == :least_copying or not @is_in_round() { return false }
  resumed = @showing(@replan(in_place.plan, @basis()))
  not is_worth_repacking(resumed.plan, in_place.plan, @record.value)
}

// The same listing is no reason to give up a plan that a stick is marked for, unless it's the end
// of a repack or of the example.
fn Project.keeps_plan_for(self, listing: Listing) -> Bool {
  @is_in_round()
    and @round?.is_marked == true
    and @setup.priority == :least_copying
    and listing == @listing.value
    and not @is_the_example()
}

// A stick is recorded with just what the plan gives it.
fn Project.is_done(self, id: Size, showing: Showing) -> Bool {
  planned = planned_for(showing.plan, id) else Map()
  Changes.between(@record.get(id) else Map(), planned).is_empty()
}

fn Project.are_all_done(self, showing: Showing) -> Bool {
  @setup.sticks.all(stick => @is_done(stick.id, showing))
}

// The plan is made from what it was made from before, unless no stick has anything left to do.
spec fn Project.has_same_basis_until_done(self, showing: Showing) -> Bool {
  @basis() == showing.basis or every stick in @setup.sticks { @is_done(stick.id, showing) }
}

pub fn Project.basis(self) -> Basis { @setup.basis(@record, @round) }

// What the plan is made from: the round's basis while that counts, and otherwise a new one.
pub fn Setup.basis(self, record: Frozen<Record>, round: Round?) -> Basis {
  if round is some(it) and it.setup == @for_planning() { return it.basis }
  @new_basis(record)
}

fn Setup.new_basis(self, record: Frozen<Record>) -> Basis {
  Basis { record, priority: @priority, were_away: ids_away(@sticks), note_room: @kept_note_room }
}

fn Project.is_in_round(self) -> Bool { @round?.setup == @setup.for_planning() }

// Names and notes change a plan only by the room that's set aside.
fn Setup.for_planning(self) -> Setup {
  Setup { ..self, sticks: @sticks.map(stick => Stick { ..stick, name: "" }), leaves_notes: false }
}
