// The page's state: the saved project, its history, and all that follows from it.
import json { Json }
import storage
import extra/undo { History }
import ./example
import ./listing/faults { Problem }
import ./listing/listing { Listing }
import ./planning/planner { make_plan, make_room_for_notes }
import ./project { Project, Round, Setup, with_strangers }
import ./rules/changes { Record, changes_for, record_of }
import ./rules/job { Job }
import ./rules/library { Library }
import ./rules/outline { Outline }
import ./rules/stick { with_note_room }
import ./rules/tally { Tally }

// The project is saved in parts, so that ticking a box doesn't write out a huge listing again.
pub type Part =
  | setup(Setup)
  | listing(Frozen<Listing>)
  | record(Frozen<Record>)
  | unusable(Frozen<List<Problem>>)
  | round(Round?)
  | strangers(Frozen<Record>)

pub Part is Json

var history = History<Project>.new(max_steps: 100)
var first_visit = example.first_visit()

live saved = storage.records<Part>("project", on.outside_change: @history.clear())

pub live is_loading = @saved.is_loading
pub live is_damaged = not @saved.unreadable.is_empty()
pub live can_undo = @history.can_undo()
pub live can_redo = @history.can_redo()

pub live setup: Setup = if @saved.all.get("setup") is some(:setup(it)) {
  it
} else {
  @first_visit.setup
}

pub live files: Frozen<Listing> = if @saved.all.get("listing") is some(:listing(it)) {
  it
} else {
  @first_visit.listing
}

pub live record: Frozen<Record> = if @saved.all.get("record") is some(:record(it)) {
  it
} else {
  @first_visit.record
}

pub live unusable: Frozen<List<Problem>> = if @saved.all.get("unusable") is some(:unusable(it)) {
  it
} else {
  @first_visit.unusable
}

live strangers: Frozen<Record> = if @saved.all.get("strangers") is some(:strangers(it)) {
  it
} else {
  @first_visit.strangers
}

live round: Round? = if @saved.all.get("round") is some(:round(it)) { it } else { none }

live basis = @setup.basis(@record, @round)
pub live tree = Frozen.of(Library(@files.value))

// These are apart from the rest of the setup, so that ticking a box doesn't go over the strangers.
live saved_sticks = @setup.sticks
live sticks = with_strangers(@saved_sticks, @strangers.value)

live current_job =
  Job(Frozen.of(Outline(@tree, @setup.marks)), with_note_room(@sticks, @setup.room_for_notes()))

live first_plan = make_plan(@current_job, @basis.record.value, @basis.priority)

// A note that doesn't fit ends the round, so that the sticks which were marked keep what they can.
live do_notes_fit = @first_plan.has_room_for_notes()

pub live plan = if @do_notes_fit {
  @first_plan
} else {
  make_room_for_notes(@first_plan, @record.value, @setup.priority)
}

// The record that the plan started from.
pub live first_record = if @do_notes_fit { @basis.record } else { @record }

pub live totals = Tally(@plan)
pub live to_do = changes_for(@plan, @record.value)
pub live lost_marks = @setup.marks.lost_in(@files.value)

// The lists of a stick that's away have to wait.
pub live to_do_now = @current_job.sticks_at_hand().map(stick => @to_do[stick])
pub live is_up_to_date = @to_do_now.all(it => it.is_empty())

// The last stick was marked by itself, and the plan was kept since a new one would differ.
pub live can_plan_again = @to_do.all(it => it.is_empty()) and @first_record != @record

pub fn current() -> Project {
  Project {
    setup: @setup,
    listing: @files,
    record: @record,
    unusable: @unusable,
    round: @round,
    strangers: @strangers,
  }
}

// Makes a change that Undo can take back.
pub fn change(make_change: fn(edit Project)) {
  var next = current()
  @history.change(edit next, make_change)
  save(next)
}

pub fn mark_as_copied() {
  (planned, room) = (record_of(@plan), @plan.note_room())
  change(project => {
    project.keep_note_room(room)
    project.mark_as_copied(planned)
  })
}

pub fn mark_one_as_copied(id: Size) {
  (planned, room) = (record_of(@plan), @plan.note_room())
  job = if @do_notes_fit { @current_job } else { Job(@plan.outline, @plan.sticks()) }
  change(project => {
    project.keep_note_room(room)
    project.mark_one_as_copied(id, planned, job)
  })
}

pub fn set_away(id: Size, is_away: Bool) {
  planned = record_of(@plan)
  change(project => project.set_away(id, is_away, planned))
}

pub fn use_check(id: Size, found: Listing) {
  (planned, note) = (record_of(@plan), @plan.note_for(id))
  change(project => project.use_check(id, found, planned, note))
}

// Puts another project in this one's place, which also writes over any part that was damaged.
pub fn switch_to(other: Project) {
  @history.record(current())
  save(other, rewrites_all: true)
}

pub fn step_back() {
  var next = current()
  if @history.undo(edit next) { save(next) }
}

pub fn step_forward() {
  var next = current()
  if @history.redo(edit next) { save(next) }
}

fn save(next: Project, rewrites_all: Bool = false) {
  if next.setup != @setup or rewrites_all { @saved.set("setup", :setup(next.setup)) }
  if next.listing != @files or rewrites_all { @saved.set("listing", :listing(next.listing)) }
  if next.record != @record or rewrites_all { @saved.set("record", :record(next.record)) }
  if next.unusable != @unusable or rewrites_all { @saved.set("unusable", :unusable(next.unusable)) }
  if next.round != @round or rewrites_all { @saved.set("round", :round(next.round)) }
  if next.strangers != @strangers or rewrites_all {
    @saved.set("strangers", :strangers(next.strangers))
  }
}
