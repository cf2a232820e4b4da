// The page's state: the saved project, its history, and all that follows from it.
import json { Json }
import storage
import extra/undo { History }
import ./example
import ./listing/faults { Problem }
import ./listing/listing { Listing }
import ./planning/planner { Priority }
import ./project { Project, Round, Setup, Showing, with_strangers }
import ./rules/changes { FilesByStick, Record, changes_for }
import ./rules/library { Library }
import ./rules/outline { Outline }
import ./rules/tally { Tally }

// The project is saved in parts, so that ticking a box doesn't write out a huge listing again.
pub type Part =
  | setup(Setup)
  | listing(Frozen<Listing>)
  | record(Frozen<Record>)
  | unusable(Frozen<List<Problem>>)
  | round(Round?)
  | strangers(Frozen<FilesByStick>)

pub Part is Json

var history = History<Project>.new(max_steps: 100)
var first_visit = example.first_visit()

live saved = storage.records<Part>("project", on.outside_change: @history.clear())

pub live is_loading = @saved.is_loading
pub live is_damaged = not @saved.unreadable.is_empty()
pub live can_undo = @history.can_undo()
pub live can_redo = @history.can_redo()

pub live setup: Setup = if @saved.all.get("setup") is some(:setup(it)) {
  it
} else {
  @first_visit.setup
}

pub live files: Frozen<Listing> = if @saved.all.get("listing") is some(:listing(it)) {
  it
} else {
  @first_visit.listing
}

pub live record: Frozen<Record> = if @saved.all.get("record") is some(:record(it)) {
  it
} else {
  @first_visit.record
}

pub live unusable: Frozen<List<Problem>> = if @saved.all.get("unusable") is some(:unusable(it)) {
  it
} else {
  @first_visit.unusable
}

live strangers: Frozen<FilesByStick> = if @saved.all.get("strangers") is some(:strangers(it)) {
  it
} else {
  @first_visit.strangers
}

live round: Round? = if @saved.all.get("round") is some(:round(it)) { it } else { none }

live basis = @setup.basis(@record, @round)
pub live tree = Frozen.of(Library(@files.value))

// These are apart from the rest of the setup, so that ticking a box doesn't go over the strangers.
live saved_sticks = @setup.sticks
live sticks = with_strangers(@saved_sticks, @strangers.value)

live outline = Frozen.of(Outline(@tree, @setup.marks))
live first_plan = @basis.plan(@outline, @sticks, @setup)
live showing = current().showing(@first_plan)
pub live plan = @showing.plan

// The record that the plan started from.
pub live first_record = @showing.basis.record

pub live totals = Tally(@plan)
pub live to_do = changes_for(@plan, @record.value)
pub live lost_marks = @setup.marks.lost_in(@files.value)

// The lists of a stick that's away have to wait.
pub live to_do_now =
  @plan.all_sticks().filter(number => not @sticks[number].is_away).map(number => @to_do[number])

pub live is_up_to_date = @to_do_now.all(it => it.is_empty())

// The last stick was marked by itself, and the plan was kept since a new one would differ.
pub live can_plan_again = @to_do.all(it => it.is_empty()) and @first_record != @record

pub fn current() -> Project {
  Project {
    setup: @setup,
    listing: @files,
    record: @record,
    unusable: @unusable,
    round: @round,
    strangers: @strangers,
  }
}

// Makes a change that Undo can take back.
pub fn change(make_change: fn(edit Project)) {
  var next = current()
  @history.change(edit next, make_change)
  save(next)
}

// Makes a change that goes by the plan that's showing.
fn change_by_plan(make_change: fn(edit Project, Showing)) {
  now = @showing
  change(project => make_change(edit project, now))
}

pub fn mark_as_copied() {
  change_by_plan((project, now) => project.mark_as_copied(now))
}

pub fn mark_one_as_copied(id: Size) {
  change_by_plan((project, now) => project.mark_one_as_copied(id, now))
}

pub fn set_away(id: Size, is_away: Bool) {
  change_by_plan((project, now) => project.set_away(id, is_away, now))
}

pub fn set_priority(priority: Priority) {
  change_by_plan((project, now) => project.set_priority(priority, now))
}

pub fn use_check(id: Size, found: Listing) {
  change_by_plan((project, now) => project.use_check(id, found, now))
}

pub fn skip_a_month() { change_by_plan((project, now) => project.skip_a_month(now)) }

// Puts another project in this one's place, which also writes over any part that was damaged.
pub fn switch_to(other: Project) {
  @history.record(current())
  save(other, rewrites_all: true)
}

pub fn step_back() {
  var next = current()
  if @history.undo(edit next) { save(next) }
}

pub fn step_forward() {
  var next = current()
  if @history.redo(edit next) { save(next) }
}

fn save(next: Project, rewrites_all: Bool = false) {
  if next.setup != @setup or rewrites_all { @saved.set("setup", :setup(next.setup)) }
  if next.listing != @files or rewrites_all { @saved.set("listing", :listing(next.listing)) }
  if next.record != @record or rewrites_all { @saved.set("record", :record(next.record)) }
  if next.unusable != @unusable or rewrites_all { @saved.set("unusable", :unusable(next.unusable)) }
  if next.round != @round or rewrites_all { @saved.set("round", :round(next.round)) }
  if next.strangers != @strangers or rewrites_all {
    @saved.set("strangers", :strangers(next.strangers))
  }
}
