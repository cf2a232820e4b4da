import random
import ../planning/model { Model }
import ../planning/planner { make_plan }
import ../planning/real_scenes { RealScene }
import ./changes { record_of }
import ./fixtures { files, files_on, marked, position, sticks }
import ./job { Job }
import ./plan { Plan }
import ./stick { Stick, with_note_room }

fn with_notes(outline: Frozen<Outline>, all: [Stick]) -> Job {
  Job(outline, with_note_room(all, 0))
}

test "a note has two levels of folders in the outline's order, and none that's without a chosen file" {
  outline = marked(
    "1 a b/x, 1 a/Z/deep/x, 1 a/y/x, 9 a/y/big, 1 a/file, 1 a/none/x, 9 Big/x, 1 old/p/x, 1 top",
    skipped: ["old", "a/none/x"],
  )
  proposal: List<List<Size>> = [[position(outline, "a/y/x")], [position(outline, "a/Z/deep/x")], []]
  plan = Plan(with_notes(outline, sticks([4, 1, 0])), proposal)
  lines = "a: A, B, left out\r\na/y: A, left out\r\na/Z: B\r\na b: A\r\nBig: left out\r\n"
  expect plan.notes.map(note => note?.text)
    == ["This is A\r\n{lines}", "This is B\r\n{lines}", none]
}

test "a stick that's given a folder but none of its files isn't named, and has no note" {
  outline = marked("1 a/x")
  proposal: List<List<Size>> = [[position(outline, "a/x")], [position(outline, "a")]]
  plan = Plan(with_notes(outline, sticks([9, 9])), proposal)
  expect plan.notes == [Note { path: "WHERE.txt", text: "This is A\r\na: A\r\n" }, none]
}

test "a note gives way to the library's names and to a stranger's, in any case" {
  outline = marked(
    "1 a/WHERE-3.txt, 1 {each("WHERE.txt", "where.TXT", "Where.txt/x")}, 1 b",
    skipped: ["where.TXT"],
  )
  var all = sticks([99, 99])
  all[1] = all[1].with_strangers(files(each("1 WHERE-2.txt", "1 where-2.txt/x")))
  plan =
    Plan(with_notes(outline, all), [[position(outline, "a/WHERE-3.txt")], [position(outline, "b")]])
  expect plan.notes.map(note => note?.path) == ["WHERE-2.txt", "WHERE-3.txt"]
}

test "each note says what the model says of the plan" (seed: u64) {
  var rng = random.new(seed)
  var scene = RealScene.draw(edit rng)
  record = record_of(make_plan(scene.job()))
  scene.pass_month(edit rng)
  job = scene.job()
  expect make_plan(job, record).notes.all(note => note is none)

  plan = make_plan(with_notes(job.outline, job.sticks), record)
  planned = record_of(plan)
  given = scene.sticks.map(
    stick => scene.files.keys().filter(path => planned[stick.id].has(path)).map(path => Text(path))
  )
  expect plan.notes.map(note => note?.text) == Model(scene).notes(given)
}
