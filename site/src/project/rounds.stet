// When a plan is kept.
part of project

pub fn Project.basis(self) -> Basis { @setup.basis(@record, @round) }

pub fn Setup.basis(self, record: Frozen<Record>, round: Round?) -> Basis {
  if round is some(it) and it.setup == @for_planning() { return it.basis }
  @new_basis(record)
}

fn Setup.new_basis(self, record: Frozen<Record>) -> Basis {
  Basis { record, priority: @priority, were_away: ids_away(@sticks), note_room: @kept_note_room }
}

// Names and notes change a plan only by the room that's set aside.
fn Setup.for_planning(self) -> Setup {
  Setup { ..self, sticks: @sticks.map(stick => Stick { ..stick, name: "" }), leaves_notes: false }
}

fn Project.is_in_round(self) -> Bool { @round?.setup == @setup.for_planning() }

// Keeps the plan that's showing through a change that has just been made. Here and below, `planned`
// is that plan's record.
fn Project.keep(edit self, showing: Showing, planned: Record) {
  is_marked =
    showing.basis.record != @record or @setup.sticks.all(stick => @is_done(stick, planned))
  @round = Round { basis: showing.basis, setup: @setup.for_planning(), is_marked }
}

// The plan is made from what it was made from before, unless no stick has anything left to do.
spec fn Project.stands_by(self, basis: Basis, planned: Record) -> Bool {
  @basis() == basis or every stick in @setup.sticks { @is_done(stick, planned) }
}

// This follows the recording of one stick with what the plan gives it.
fn Project.go_on_with(edit self, showing: Showing, planned: Record) {
  claim @stands_by(showing.basis, planned)

  @setup.kept_note_room = showing.basis.note_room
  @end_repack_if_done(planned)
  is_over = @setup.sticks.all(stick => @is_done(stick, planned))
    and record_of(@plan_like(showing.plan, @setup.new_basis(@record))) == planned
  if is_over { @round = none } else { @keep(showing, planned) }
}

// The same listing is no reason to give up a plan that a stick is marked for, unless it's the end
// of a repack or of the example.
fn Project.keeps_plan_for(self, listing: Listing) -> Bool {
  @is_in_round()
    and @round?.is_marked == true
    and @setup.priority == :least_copying
    and listing == @listing.value
    and not @is_the_example()
}

// Repacking is chosen for one round only, so next month things are left where they are again.
fn Project.end_repack_if_done(edit self, planned: Record) {
  if @setup.sticks.all(stick => stick.is_away or @is_done(stick, planned)) {
    @setup.priority = :least_copying
  }
}

fn Project.is_done(self, stick: Stick, planned: Record) -> Bool {
  Changes.between(@record.get(stick.id) else Map(), planned.get(stick.id) else Map()).is_empty()
}
