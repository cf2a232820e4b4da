// Everything that the page remembers, and the changes that can be made to it.
import json { Json }
import ./example
import ./listing/faults { Problem }
import ./listing/listing { FilePath, Listing, folders_in, has_only_files }
import ./planning/planner { Priority, make_plan }
import ./rules/changes { Changes, Record, has_same_files, record_of, with_dates }
import ./rules/check { Check }
import ./rules/job { Job }
import ./rules/marks { Mark, Marks }
import ./rules/notes { Note }
import ./rules/stick { Stick }
import ./sizes { ByteCount }

pub data Setup {
  sticks: List<Stick> = [],
  marks: Marks = Marks {},
  priority: Priority = :least_copying,
  is_example: Bool = false,
  leaves_notes: Bool = false,
  // The bytes that were set aside for each note when a stick was last marked. Working them out
  // afresh for the next plan could give another amount, and so move things for nothing.
  note_room: ByteCount = 0,
}

pub Setup is Json

// What a plan starts from, beside the listing, the marks and the sticks.
pub data Basis { record: Frozen<Record>, priority: Priority }
pub Basis is Json

// A plan that some sticks have been marked for. Planning from the new record could move things, so
// the old basis stands for as long as the setup does.
pub data Round { basis: Basis, setup: Setup }
pub Round is Json

pub fn Setup.basis(self, record: Frozen<Record>, round: Round?) -> Basis {
  if round is some(it) and it.setup == @for_planning() { return it.basis }
  Basis { record, priority: @priority }
}

// Names and notes change a plan only by the room that's set aside.
fn Setup.for_planning(self) -> Setup {
  Setup { ..self, sticks: @sticks.map(stick => Stick { ..stick, name: "" }), leaves_notes: false }
}

pub fn Setup.room_for_notes(self) -> Size? {
  if @leaves_notes { @note_room } else { none }
}

// The large parts are frozen, so that the steps of Undo share them.
pub data Project {
  setup: Setup,
  listing: Frozen<Listing>,
  record: Frozen<Record>,
  // The lines that were reported when the listing was read.
  unusable: Frozen<List<Problem>> = Frozen.of([]),
  round: Round? = none,
  // Other people's files on each stick. None of them is in that stick's record.
  strangers: Frozen<Record> = Frozen.of(Map()),
}

pub Project is Json { is_saved = true }

pub fn Project.empty() -> Project {
  Project { setup: Setup {}, listing: Frozen.of(Map()), record: Frozen.of(Map()) }
}

pub fn Project.from_backup(text: Str) -> Project? {
  claim if result is some(opened) {
    has_only_files(opened.listing.value)
      and opened.setup.has_distinct_ids()
      and opened.records_no_stranger()
  }

  project = try json.try_decode<Project>(text)
  if not project.setup.has_distinct_ids() or not project.records_no_stranger() { return none }
  folders = folders_in(project.listing.value)
  if project.listing.any((path, _) => folders.has(path)) { return none }

  // A script would write such a file from the backup, in place of copying it.
  if project.listing.any((_, version) => version.note is not none) { none } else { project }
}

// Two sticks with one id would share a record, and be given each other's files to delete.
fn Setup.has_distinct_ids(self) -> Bool {
  claim result == @sticks.all_distinct(stick => stick.id)

  Map.of(@sticks, stick => (stick.id, stick)).size == @sticks.size
}

// A list deletes only what's recorded, so this is what keeps it from deleting a stranger.
fn Project.records_no_stranger(self) -> Bool {
  @strangers.all((id, files) => files.all((path, _) => @record.get(id)?.has(path) != true))
}

pub fn with_strangers(sticks: [Stick], strangers: Record) -> List<Stick> {
  sticks.map(stick => stick.with_strangers(strangers.get(stick.id) else Map()))
}

// A stick's id picks its color, so a new stick takes the lowest that's free.
pub fn Setup.unused_id(self) -> Size {
  claim every stick in @sticks { stick.id != result }

  var id: Size = 0
  while @sticks.any(stick => stick.id == id) { id += 1 }
  id
}

pub fn Project.save_stick(edit self, stick: Stick) {
  claim @setup.sticks.has(stick) and identical(@record, old @record)
  claim every other in old @setup.sticks { other.id == stick.id or @setup.sticks.has(other) }
  claim if old @setup.has_distinct_ids() { @setup.has_distinct_ids() }

  match @setup.sticks.find_where(other => other.id == stick.id) {
    some(at) => @setup.sticks[at] = stick
    none => @setup.sticks.push(stick)
  }
}

pub fn Project.remove_stick(edit self, id: Size) {
  claim every stick in old @setup.sticks { @setup.sticks.has(stick) == (stick.id != id) }
  claim every other: Size {
    @record.has(other) == (other != id and (old @record).has(other))
      and @strangers.has(other) == (other != id and (old @strangers).has(other))
  }

  claim if old @setup.has_distinct_ids() { @setup.has_distinct_ids() }

  @setup.sticks.retain(stick => stick.id != id)
  @forget_contents(id)
}

fn Project.forget_contents(edit self, id: Size) {
  @record = Frozen.of(@record.filter((other, _) => other != id))
  @strangers = Frozen.of(@strangers.filter((other, _) => other != id))
  @round = none
}

pub fn Project.basis(self) -> Basis { @setup.basis(@record, @round) }

pub fn Project.set_notes(edit self, leaves_notes: Bool) {
  @setup.leaves_notes = leaves_notes
  @setup.note_room = 0
}

// This comes before marking, with the room of the plan that's showing. If that's more than before,
// the plan was made from the record and not from the round.
pub fn Project.keep_note_room(edit self, note_room: ByteCount) {
  if note_room == @setup.note_room { return }
  @setup.note_room = note_room
  @round = none
}

pub fn Setup.is_at_hand(self, id: Size) -> Bool {
  not @sticks.any(it => it.id == id and it.is_away)
}

// Here and below, `planned` is the record of the plan that's showing.
pub fn Project.set_away(edit self, id: Size, is_away: Bool, planned: Record) {
  claim identical(@record, old @record)
  claim @setup.sticks.map(stick => stick.id) == old @setup.sticks.map(stick => stick.id)

  at = @setup.sticks.find_where(stick => stick.id == id) else return
  @setup.sticks[at].is_away = is_away
  if is_away { @end_repack_if_done(planned) }
}

pub fn Project.wipe(edit self, id: Size) {
  claim if not old @setup.is_at_hand(id) {
    identical(self, old self)
  } else {
    not @record.has(id) and not @strangers.has(id)
  }

  if @setup.is_at_hand(id) { @forget_contents(id) }
}

pub fn Project.known_on(self, id: Size) -> Check {
  Check { copies: @record.get(id) else Map(), strangers: @strangers.get(id) else Map() }
}

// Replaces a stick's record with what a listing of it found. `note` is the one that's planned for
// it.
pub fn Project.use_check(edit self, id: Size, found: Listing, planned: Record, note: Note? = none) {
  claim every other: Size {
    other == id or @known_on(other) == (old self).known_on(other)
  }

  claim if old @setup.sticks.any(stick => stick.id == id and not stick.is_away) {
    every path: FilePath {
      @known_on(id)
        .sorts(path, found.get(path)?.size, (old self).known_on(id), @listing.value, note)
    }
  } else {
    identical(self, old self)
  }

  if not @setup.sticks.any(stick => stick.id == id and not stick.is_away) { return }
  check = Check(found, @known_on(id), @listing.value, note)
  if check == @known_on(id) { return }
  @record.edit_value(record => record[id] = check.copies)
  @strangers.edit_value(strangers => strangers[id] = check.strangers)
  @round = none
  @end_repack_if_done(planned)
}

// Records every stick that's at hand.
pub fn Project.mark_as_copied(edit self, planned: Record) {
  claim every id: Size {
    @record.get(id) == if @setup.is_at_hand(id) { planned.get(id) } else { (old @record).get(id) }
  }

  claim identical(@unusable, old @unusable) and identical(@strangers, old @strangers)

  basis = @basis()
  var record = planned.filter((id, _) => @setup.is_at_hand(id))
  for id, files in @record.value {
    if not @setup.is_at_hand(id) { record[id] = files }
  }

  @record = Frozen.of(record)
  @setup.priority = :least_copying
  is_waiting = @setup.sticks.any(stick => stick.is_away and not @is_done(stick, planned))
  @round = if is_waiting { Round { basis, setup: @setup.for_planning() } } else { none }
}

// `job` is what the plan was made for.
pub fn Project.mark_one_as_copied(edit self, id: Size, planned: Record, job: Job) {
  claim every other: Size {
    other == id or @record.get(other) == (old @record).get(other)
  }

  claim identical(@strangers, old @strangers)
  claim if not old @setup.is_at_hand(id) { identical(self, old self) }

  // What the plan is made from stays, unless no stick has anything left to do.
  claim identical(@setup.sticks, old @setup.sticks) and identical(@setup.marks, old @setup.marks)
  claim identical(@listing, old @listing)
  claim @basis() == old @basis() or every stick in @setup.sticks { @is_done(stick, planned) }
  claim if old @setup.is_at_hand(id) and planned.has(id) { @record.get(id) == planned.get(id) }

  if not @setup.is_at_hand(id) { return }
  files = planned.get(id) else return
  basis = @basis()
  @record.edit_value(record => record[id] = files)
  @end_repack_if_done(planned)
  is_over = @setup.sticks.all(stick => @is_done(stick, planned))
    and record_of(make_plan(job, @record.value)) == planned
  @round = if is_over { none } else { Round { basis, setup: @setup.for_planning() } }
}

// Repacking is chosen for one round only, so next month things are left where they are again.
fn Project.end_repack_if_done(edit self, planned: Record) {
  if @setup.sticks.all(stick => stick.is_away or @is_done(stick, planned)) {
    @setup.priority = :least_copying
  }
}

fn Project.is_done(self, stick: Stick, planned: Record) -> Bool {
  Changes.between(@record.get(stick.id) else Map(), planned.get(stick.id) else Map()).is_empty()
}

// A saved project may be called the example, and yet have its owner's listing and marks.
fn Project.is_the_example(self) -> Bool {
  @setup.is_example and example.is_either_month(@listing.value)
}

// The marks that would be lost once this listing was used. The example's aren't anyone's to lose.
pub fn Project.marks_lost_by(self, listing: Listing) -> List<Mark> {
  if @is_the_example() { [] } else { @setup.marks.lost_in(listing) }
}

// Takes someone's own listing. If it replaces the example's, the example's marks go, and so does
// its record, which would ask them to delete files that they never had. So do its strangers,
// which were only strangers to the example.
pub fn Project.use_listing(edit self, listing: Listing, unusable: List<Problem>) {
  claim identical(@listing.value, listing) and not @setup.is_example
  claim @unusable.value == unusable
  claim identical(@setup.sticks, old @setup.sticks)
    and @setup.leaves_notes == old @setup.leaves_notes
  claim @setup.priority == :least_copying and @round is none
  claim old @setup.is_example
    or (identical(@setup.marks, old @setup.marks)
      and has_same_files(@record.value, old @record.value)
      and identical(@strangers, old @strangers))

  if @is_the_example() {
    setup = Setup { sticks: @setup.sticks, leaves_notes: @setup.leaves_notes, note_room: 0 }
    self = Project { ..Project.empty(), setup }
  }

  // The last round may have had nothing to do, and so was never marked as copied.
  @setup.priority = :least_copying
  @record = Frozen.of(with_dates(@record.value, @listing.value))

  @round = none
  @setup.is_example = false
  @listing = Frozen.of(listing)
  @unusable = Frozen.of(unusable)
}
