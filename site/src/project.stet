// Everything that the page remembers, and the changes that can be made to it.
import json { Json }
import ./example
import ./listing/faults { Problem }
import ./listing/listing { FilePath, Listing, folders_in, has_only_files }
import ./planning/planner { Priority, make_plan, make_room_for_notes }
import ./planning/repack { is_worth_repacking }
import ./rules/changes { Changes, Record, has_same_files, record_of, with_dates }
import ./rules/check { Check, is_clean }
import ./rules/job { Job }
import ./rules/marks { Mark, Marks }
import ./rules/outline { Notes, Outline, with_notes }
import ./rules/plan { Plan }
import ./rules/stick { Stick, ids_away }
import ./sizes { ByteCount }

pub data Setup {
  sticks: List<Stick> = [],
  marks: Marks = Marks {},
  priority: Priority = :least_copying,
  is_example: Bool = false,
  leaves_notes: Bool = false,
  // The bytes that were set aside for each note when a stick was last marked. Working them out
  // afresh for the next plan could give another amount, and so move things for nothing.
  kept_note_room: ByteCount = 0,
}

pub Setup is Json { kept_note_room as "note_room" }

// What a plan starts from, beside the listing, the marks and the sticks.
pub data Basis {
  record: Frozen<Record>,
  priority: Priority,
  // The ids of the sticks that were away. In an older project, they're the ones that are now.
  were_away: List<Size>? = none,
  // The bytes that are set aside for each note. That's more than the setup has kept if no stick has
  // been marked since room was made.
  note_room: ByteCount = 0,
}

pub Basis is Json { were_away as "away" }

// `sticks` are the setup's, with their strangers.
pub fn Basis.plan(self, outline: Frozen<Outline>, sticks: [Stick], setup: Setup) -> Plan {
  // In an older project, only the setup has the room.
  notes: Notes = if setup.leaves_notes { :on(max(@note_room, setup.kept_note_room)) } else { :off }
  make_plan(Job(with_notes(outline, notes), sticks, @were_away), @record.value, @priority)
}

// The plan that's on the page, with the basis that gives it again.
pub type Showing { pub readonly plan: Plan, pub readonly basis: Basis }

fn Showing.new(plan: Plan, basis: Basis) -> Showing {
  Showing { plan, basis: Basis { ..basis, were_away: plan.were_away, note_room: plan.note_room() } }
}

// A plan that's being carried out. Planning from the new record, or for the sticks that are at hand
// now, could move things, so the old basis stands for as long as the setup does.
pub data Round {
  basis: Basis,
  setup: Setup,
  // Some stick has been recorded for the plan, or none needs to be.
  is_marked: Bool = true,
}

pub Round is Json

pub fn Setup.basis(self, record: Frozen<Record>, round: Round?) -> Basis {
  if round is some(it) and it.setup == @for_planning() { return it.basis }
  @new_basis(record)
}

fn Setup.new_basis(self, record: Frozen<Record>) -> Basis {
  Basis { record, priority: @priority, were_away: ids_away(@sticks), note_room: @kept_note_room }
}

// Names and notes change a plan only by the room that's set aside.
fn Setup.for_planning(self) -> Setup {
  Setup { ..self, sticks: @sticks.map(stick => Stick { ..stick, name: "" }), leaves_notes: false }
}

// The large parts are frozen, so that the steps of Undo share them.
pub data Project {
  setup: Setup,
  listing: Frozen<Listing>,
  record: Frozen<Record>,
  // The lines that were reported when the listing was read.
  unusable: Frozen<List<Problem>> = Frozen.of([]),
  round: Round? = none,
  // Other people's files on each stick. None of them is in that stick's record.
  strangers: Frozen<Record> = Frozen.of(Map()),
}

pub Project is Json { is_saved = true }

pub fn Project.empty() -> Project {
  Project { setup: Setup {}, listing: Frozen.of(Map()), record: Frozen.of(Map()) }
}

pub fn Project.from_backup(text: Str) -> Project? {
  claim if result is some(opened) {
    has_only_files(opened.listing.value)
      and opened.setup.has_distinct_ids()
      and opened.records_no_stranger()
  }

  project = try json.try_decode<Project>(text)
  if not project.setup.has_distinct_ids() or not project.records_no_stranger() { return none }
  folders = folders_in(project.listing.value)
  if project.listing.any((path, _) => folders.has(path)) { return none }

  // A script would write such a file from the backup, in place of copying it.
  if project.listing.any((_, version) => version.note is not none) { none } else { project }
}

// Two sticks with one id would share a record, and be given each other's files to delete.
fn Setup.has_distinct_ids(self) -> Bool {
  claim result == @sticks.all_distinct(stick => stick.id)

  Map.of(@sticks, stick => (stick.id, stick)).size == @sticks.size
}

// A list deletes only what's recorded, so this is what keeps it from deleting a stranger.
fn Project.records_no_stranger(self) -> Bool {
  @strangers.all((id, files) => files.all((path, _) => @record.get(id)?.has(path) != true))
}

pub fn with_strangers(sticks: [Stick], strangers: Record) -> List<Stick> {
  sticks.map(stick => stick.with_strangers(strangers.get(stick.id) else Map()))
}

// A stick's id picks its color, so a new stick takes the lowest that's free.
pub fn Setup.unused_id(self) -> Size {
  claim every stick in @sticks { stick.id != result }

  var id: Size = 0
  while @sticks.any(stick => stick.id == id) { id += 1 }
  id
}

pub fn Project.save_stick(edit self, stick: Stick) {
  claim @setup.sticks.has(stick) and identical(@record, old @record)
  claim every other in old @setup.sticks { other.id == stick.id or @setup.sticks.has(other) }
  claim if old @setup.has_distinct_ids() { @setup.has_distinct_ids() }

  match @setup.sticks.find_where(other => other.id == stick.id) {
    some(at) => @setup.sticks[at] = stick
    none => @setup.sticks.push(stick)
  }
}

pub fn Project.remove_stick(edit self, id: Size) {
  claim every stick in old @setup.sticks { @setup.sticks.has(stick) == (stick.id != id) }
  claim every other: Size {
    @record.has(other) == (other != id and (old @record).has(other))
      and @strangers.has(other) == (other != id and (old @strangers).has(other))
  }

  claim if old @setup.has_distinct_ids() { @setup.has_distinct_ids() }

  @setup.sticks.retain(stick => stick.id != id)
  @forget_contents(id)
}

fn Project.forget_contents(edit self, id: Size) {
  @record = Frozen.of(@record.filter((other, _) => other != id))
  @strangers = Frozen.of(@strangers.filter((other, _) => other != id))
  @round = none
}

pub fn Project.basis(self) -> Basis { @setup.basis(@record, @round) }

pub fn Project.set_notes(edit self, leaves_notes: Bool) {
  @setup.leaves_notes = leaves_notes
  @setup.kept_note_room = 0
  if @round is some(round) and round.basis.note_room > 0 { @round = none }
}

// Plans for the same outline and sticks as `other`.
fn Project.plan_like(self, other: Plan, basis: Basis) -> Plan {
  basis.plan(other.outline, other.sticks(), @setup)
}

fn Project.is_in_round(self) -> Bool { @round?.setup == @setup.for_planning() }

// `first` is the plan from the project's basis. A new repack is only shown if it's worth it.
pub fn Project.showing(self, first: Plan) -> Showing {
  claim result.plan.has_room_for_notes()
  claim if first.has_room_for_notes() and (@setup.priority == :least_copying or @is_in_round()) {
    identical(result.plan, first)
  }

  chosen = @fit_notes(first)
  is_kept = @is_in_round() and first.has_room_for_notes()
  if @setup.priority == :least_copying or is_kept { return chosen }

  unpacked = Project { ..self, setup: Setup { ..@setup, priority: :least_copying } }
  in_place = unpacked.fit_notes(unpacked.plan_like(first, unpacked.basis()))
  if @is_worth_it(chosen, in_place) { chosen } else { in_place }
}

fn Project.is_worth_it(self, repacked: Showing, in_place: Showing) -> Bool {
  is_worth_repacking(repacked.plan, in_place.plan, @record.value)
}

// Going back to a half-done repack takes it up again, but only if what's left of it is worth it.
pub fn Project.set_priority(edit self, priority: Priority, showing: Showing) {
  @setup.priority = priority
  if priority == :least_copying or not @is_in_round() { return }
  resumed = @showing(@plan_like(showing.plan, @basis()))
  if not @is_worth_it(resumed, showing) { @round = none }
}

// A note that doesn't fit ends the round, so that the sticks which were marked keep what they can.
fn Project.fit_notes(self, first: Plan) -> Showing {
  claim result.plan.has_room_for_notes()
  claim if first.has_room_for_notes() { identical(result.plan, first) }

  if first.has_room_for_notes() { return Showing(first, @basis()) }
  basis = @setup.new_basis(@record)
  start = if basis.were_away == first.were_away { first } else { @plan_like(first, basis) }
  Showing(make_room_for_notes(start, @record.value, basis.priority), basis)
}

// Keeps the plan that's showing through a change that has just been made. Here and below, `planned`
// is that plan's record.
fn Project.keep(edit self, showing: Showing, planned: Record) {
  is_marked =
    showing.basis.record != @record or @setup.sticks.all(stick => @is_done(stick, planned))
  @round = Round { basis: showing.basis, setup: @setup.for_planning(), is_marked }
}

// The plan is made from what it was made from before, unless no stick has anything left to do.
spec fn Project.stands_by(self, basis: Basis, planned: Record) -> Bool {
  @basis() == basis or every stick in @setup.sticks { @is_done(stick, planned) }
}

pub fn Setup.is_at_hand(self, id: Size) -> Bool {
  not @sticks.any(it => it.id == id and it.is_away)
}

pub fn Project.set_away(edit self, id: Size, is_away: Bool, showing: Showing) {
  claim identical(@record, old @record)
  claim @setup.sticks.map(stick => stick.id) == old @setup.sticks.map(stick => stick.id)

  // A return leaves the plan as it is, and so does lending a stick that has nothing to do.
  claim every stick in old @setup.sticks {
    if stick.id == id and (not is_away or @is_done(stick, record_of(showing.plan))) {
      @basis() == showing.basis
    }
  }

  at = @setup.sticks.find_where(stick => stick.id == id) else return
  planned = record_of(showing.plan)
  @setup.sticks[at].is_away = is_away
  if is_away { @end_repack_if_done(planned) }
  if not is_away or @is_done(@setup.sticks[at], planned) { @keep(showing, planned) }
}

pub fn Project.wipe(edit self, id: Size) {
  claim if not old @setup.is_at_hand(id) {
    identical(self, old self)
  } else {
    not @record.has(id) and not @strangers.has(id)
  }

  if @setup.is_at_hand(id) { @forget_contents(id) }
}

pub fn Project.known_on(self, id: Size) -> Check {
  Check { copies: @record.get(id) else Map(), strangers: @strangers.get(id) else Map() }
}

// Replaces a stick's record with what a listing of it found.
pub fn Project.use_check(edit self, id: Size, found: Listing, showing: Showing) {
  claim every other: Size {
    other == id or @known_on(other) == (old self).known_on(other)
  }

  claim if old @setup.sticks.any(stick => stick.id == id and not stick.is_away) {
    every path: FilePath {
      note = showing.plan.note_for(id)
      @known_on(id)
        .sorts(path, found.get(path)?.size, (old self).known_on(id), @listing.value, note)
    }
  } else {
    identical(self, old self)
  }

  // A clean check leaves the plan as it is.
  spec given = record_of(showing.plan).get(id) else Map()
  claim if is_clean(found, given, (old self).known_on(id).strangers) {
    identical(self, old self) or @stands_by(showing.basis, record_of(showing.plan))
  }

  claim identical(@setup.sticks, old @setup.sticks) and identical(@setup.marks, old @setup.marks)
  claim identical(@listing, old @listing)

  if not @setup.sticks.any(stick => stick.id == id and not stick.is_away) { return }
  (known, planned) = (@known_on(id), record_of(showing.plan))
  check = Check(found, known, @listing.value, showing.plan.note_for(id))
  if check == known { return }
  @record.edit_value(record => record[id] = check.copies)
  @strangers.edit_value(strangers => strangers[id] = check.strangers)
  if is_clean(found, planned.get(id) else Map(), known.strangers) {
    @go_on_with(showing, planned)
  } else {
    @round = none
    @end_repack_if_done(planned)
  }
}

// Records every stick that's at hand.
pub fn Project.mark_as_copied(edit self, showing: Showing) {
  claim every id: Size {
    @record.get(id)
      == if @setup.is_at_hand(id) { record_of(showing.plan).get(id) } else { (old @record).get(id) }
  }

  claim identical(@unusable, old @unusable) and identical(@strangers, old @strangers)

  planned = record_of(showing.plan)
  var record = planned.filter((id, _) => @setup.is_at_hand(id))
  for id, files in @record.value {
    if not @setup.is_at_hand(id) { record[id] = files }
  }

  prove every id: Size {
    record.get(id) == if @setup.is_at_hand(id) { planned.get(id) } else { @record.get(id) }
  }

  @record = Frozen.of(record)
  @setup.priority = :least_copying
  @setup.kept_note_room = showing.basis.note_room
  is_waiting = @setup.sticks.any(stick => stick.is_away and not @is_done(stick, planned))
  if is_waiting { @keep(showing, planned) } else { @round = none }
}

pub fn Project.mark_one_as_copied(edit self, id: Size, showing: Showing) {
  claim every other: Size {
    other == id or @record.get(other) == (old @record).get(other)
  }

  claim identical(@strangers, old @strangers)
  claim if not old @setup.is_at_hand(id) { identical(self, old self) }

  claim identical(@setup.sticks, old @setup.sticks) and identical(@setup.marks, old @setup.marks)
  claim identical(@listing, old @listing)
  claim identical(self, old self) or @stands_by(showing.basis, record_of(showing.plan))
  claim if old @setup.is_at_hand(id) and record_of(showing.plan).get(id) is some(given) {
    @record.get(id) == given
  }

  if not @setup.is_at_hand(id) { return }
  planned = record_of(showing.plan)
  files = planned.get(id) else return
  @record.edit_value(record => record[id] = files)
  @go_on_with(showing, planned)
}

// This follows the recording of one stick with what the plan gives it.
fn Project.go_on_with(edit self, showing: Showing, planned: Record) {
  claim @stands_by(showing.basis, planned)

  @setup.kept_note_room = showing.basis.note_room
  @end_repack_if_done(planned)
  is_over = @setup.sticks.all(stick => @is_done(stick, planned))
    and record_of(@plan_like(showing.plan, @setup.new_basis(@record))) == planned
  if is_over { @round = none } else { @keep(showing, planned) }
}

// Repacking is chosen for one round only, so next month things are left where they are again.
fn Project.end_repack_if_done(edit self, planned: Record) {
  if @setup.sticks.all(stick => stick.is_away or @is_done(stick, planned)) {
    @setup.priority = :least_copying
  }
}

fn Project.is_done(self, stick: Stick, planned: Record) -> Bool {
  Changes.between(@record.get(stick.id) else Map(), planned.get(stick.id) else Map()).is_empty()
}

// A saved project may be called the example, and yet have its owner's listing and marks.
fn Project.is_the_example(self) -> Bool {
  @setup.is_example and example.is_either_month(@listing.value)
}

// The marks that would be lost once this listing was used. The example's aren't anyone's to lose.
pub fn Project.marks_lost_by(self, listing: Listing) -> List<Mark> {
  if @is_the_example() { [] } else { @setup.marks.lost_in(listing) }
}

// The same listing is no reason to give up a plan that a stick is marked for, unless it's the end
// of a repack or of the example.
fn Project.keeps_plan_for(self, listing: Listing) -> Bool {
  @is_in_round()
    and @round?.is_marked == true
    and @setup.priority == :least_copying
    and listing == @listing.value
    and not @is_the_example()
}

// Takes someone's own listing. If it replaces the example's, the example's marks go, and so does
// its record, which would ask them to delete files that they never had. So do its strangers,
// which were only strangers to the example.
pub fn Project.use_listing(edit self, listing: Listing, unusable: List<Problem>) {
  claim identical(@listing.value, listing) and not @setup.is_example
  claim @unusable.value == unusable
  claim identical(@setup.sticks, old @setup.sticks)
    and @setup.leaves_notes == old @setup.leaves_notes
  claim @setup.priority == :least_copying
  claim if old @keeps_plan_for(listing) { @basis() == old @basis() } else { @round is none }
  claim old @setup.is_example
    or (identical(@setup.marks, old @setup.marks)
      and has_same_files(@record.value, old @record.value)
      and identical(@strangers, old @strangers))

  keeps_plan = @keeps_plan_for(listing)
  if @is_the_example() {
    setup = Setup { sticks: @setup.sticks, leaves_notes: @setup.leaves_notes, kept_note_room: 0 }
    self = Project { ..Project.empty(), setup }
  }

  // The last round may have had nothing to do, and so was never marked as copied.
  @setup.priority = :least_copying
  @record = Frozen.of(with_dates(@record.value, @listing.value))

  @setup.is_example = false
  @round = if keeps_plan and @round is some(it) {
    Round { ..it, setup: @setup.for_planning() }
  } else {
    none
  }

  @listing = Frozen.of(listing)
  @unusable = Frozen.of(unusable)
}
