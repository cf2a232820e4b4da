import random
import ../lists
import ../planning/model { Model }
import ../planning/planner { make_plan, make_room_for_notes }
import ../planning/real_scenes { RealScene }
import ./changes { Record, changes_for, record_of }
import ./fixtures { files, files_on, marked, position, sticks }
import ./job { Job }
import ./outline { with_notes }
import ./plan { Plan }
import ./stick { Stick }

fn noted(outline: Frozen<Outline>, all: [Stick]) -> Job { Job(with_notes(outline, :on(0)), all) }

test "a note has two levels of folders in the outline's order, and none that's without a chosen file" {
  outline = marked(
    "1 a b/x, 1 a/Z/deep/x, 1 a/y/x, 9 a/y/big, 1 a/file, 1 a/none/x, 9 Big/x, 1 old/p/x, 1 top",
    skipped: ["old", "a/none/x"],
  )
  proposal: List<List<Size>> = [[position(outline, "a/y/x")], [position(outline, "a/Z/deep/x")], []]
  plan = Plan(noted(outline, sticks([4, 1, 0])), proposal)
  lines = "a: A, B, left out\r\na/y: A, left out\r\na/Z: B\r\na b: A\r\nBig: left out\r\n"
  expect plan.notes.map(note => note?.text)
    == ["This is A\r\n{lines}", "This is B\r\n{lines}", none]
}

test "a stick that's given a folder but none of its files isn't named, and has no note" {
  outline = marked("1 a/x")
  proposal: List<List<Size>> = [[position(outline, "a/x")], [position(outline, "a")]]
  plan = Plan(noted(outline, sticks([9, 9])), proposal)
  expect plan.notes == [Note { path: "WHERE.txt", text: "This is A\r\na: A\r\n" }, none]
}

test "a note gives way to the library's names and to a stranger's, in any case" {
  outline = marked(
    "1 a/WHERE-3.txt, 1 {each("WHERE.txt", "where.TXT", "Where.txt/x")}, 1 b",
    skipped: ["where.TXT"],
  )
  var all = sticks([99, 99])
  all[1] = all[1].with_strangers(files(each("1 WHERE-2.txt", "1 where-2.txt/x")))
  plan = Plan(noted(outline, all), [[position(outline, "a/WHERE-3.txt")], [position(outline, "b")]])
  expect plan.notes.map(note => note?.path) == ["WHERE-2.txt", "WHERE-3.txt"]
}

// Gives each stick's lists, as in "Copy a: New; Copy b: New".
fn lists_for(job: Job, record: Record) -> List<Text> {
  plan = make_plan(job, record)
  changes = changes_for(plan, record)
  plan.all_sticks().map(
    at => lists.to_do(plan, record, at, changes[at])
      .map(line => "{line.action.label} {line.path}: {line.why}")
      .join("; ")
  )
}

test "a note is copied when it's new or its text has changed, and deleted when it isn't wanted" {
  outline = marked("600 a/x, 500 b/x")
  var all = sticks([1000, 900, 0])
  copy_note = "Copy WHERE.txt: Note of where the rest is"
  expect lists_for(noted(outline, all), record_of(make_plan(Job(outline, all))))
    == [copy_note, copy_note, ""]

  record = record_of(make_plan(noted(outline, all)))
  expect lists_for(noted(outline, all), record) == ["", "", ""]
  expect lists_for(Job(outline, all), record)
    == ["Delete WHERE.txt: Old note", "Delete WHERE.txt: Old note", ""]
  all[2].name = "Y"
  expect lists_for(noted(outline, all), record) == ["", "", ""]
  all[1].name = "Z"
  expect lists_for(noted(outline, all), record) == [copy_note, copy_note, ""]
}

test "a recorded note doesn't pass for a file that the library gains at its path and size" {
  var all = sticks([1000, 2000])
  record = record_of(make_plan(noted(marked("1500 a, 900 b"), all)))
  expect record[0]["WHERE.txt"].size == 11
  all[0].is_away = each(false, true)
  expect lists_for(Job(marked("1500 a, 900 b, 11 WHERE.txt"), all), record)
    == ["Delete WHERE.txt: Old note", "Copy WHERE.txt: New"]
}

fn fitted(outline: Frozen<Outline>, all: [Stick], record: Record = Map()) -> Plan {
  make_room_for_notes(make_plan(noted(outline, all), record), record, :least_copying)
}

test "a file makes way for a note only if that's a byte short of room" {
  outline = marked("600 a/x, 500 b/x")
  record = record_of(make_plan(Job(outline, sticks([1100]))))
  expect fitted(outline, sticks([1123, 1000]), record).loads.map(files_on) == ["a/x b/x", ""]
  expect fitted(outline, sticks([1122, 1000]), record).loads.map(files_on) == ["a/x", "b/x"]

  alone = fitted(outline, sticks([1122]), record)
  expect alone.notes[0]?.text == "This is A\r\na: A\r\nb: left out\r\n" and alone.used(0) == 630
  expect lists.left_out(alone).map(line => line.why)
    == ["It needs 523 B with the note, and no stick has more than 492 B free."]
}

test "a stick with no room for a note is given nothing, not even an empty file" {
  plan = fitted(marked("0 a"), sticks([10]))
  expect plan.notes == [none] and plan.used(0) == 0
  expect lists.left_out(plan).map(line => line.why)
    == ["It needs 11 B with the note, which is more than any stick holds."]
  expect fitted(marked("0 a"), sticks([11])).left_out.is_empty()
}

test "a note takes a whole block" {
  stick = Stick { id: 0, name: "A", capacity: 3 * 4096, format: :fat32 }
  expect fitted(marked("1 a"), [stick]).used(0) == 3 * 4096
  expect fitted(marked("1 a, 1 b"), [stick]).left_out.size == 1
}

test "room is found for notes that lengthen with each file that makes way for them" {
  outline = marked(List.filled_by(300, n => "7 f{n}/x").join(", "))
  plan = fitted(outline, sticks([each(2100, 4000, 4700)]))
  expect record_of(plan)[0].values().sum(version => version.size) <= plan.loads[0].stick.capacity
}

test "each note says what the model says of the plan, and fits on its stick" (seed: u64) {
  var rng = random.new(seed)
  var scene = RealScene.draw(edit rng)
  record = record_of(make_plan(scene.job()))
  scene.pass_month(edit rng)
  job = scene.job()
  expect make_plan(job, record).notes.all(note => note is none)

  (plan, model) = (fitted(job.outline, job.sticks, record), Model(scene))
  planned = record_of(plan)
  given = files_given(scene, planned)
  expect plan.notes.map(note => note?.text) == model.notes(given)
  expect are_fitting(model, given)

  // Nothing moves for the notes unless one wouldn't fit.
  without = files_given(scene, record_of(make_plan(job, record)))
  expect given == without or not are_fitting(model, without)
}

fn files_given(scene: RealScene, planned: Record) -> List<List<Text>> {
  scene.sticks.map(
    stick => scene.files.keys().filter(path => planned[stick.id].has(path)).map(path => Text(path))
  )
}

fn are_fitting(model: Model, given: [List<Text>]) -> Bool {
  for number, note in model.notes(given) {
    text = note else continue
    if not model.fits_with_note(model.scene.sticks[number], given[number], text.size) {
      return false
    }
  }

  true
}
