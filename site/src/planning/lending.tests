import random
import ../rules/changes { Record, record_of }
import ../rules/fixtures { files_on, marked, paths_on, position, sticks }
import ../rules/plan { Plan }
import ./model { Model }
import ./planner { Priority, make_plan }
import ./real_scenes { RealScene }
import ./small_plans { divide }

test "a folder that's newly whole gathers at hand, unless there's no place for it" {
  (outline, priority) = (marked("50 Go/a, 20 Go/b", whole: ["Go"]), each(Priority.all))
  expect divide(outline, [100, 100], ["50 Go/a", "20 Go/b"], priority, away: [0])
    == ["", "Go/a Go/b"]
  expect divide(outline, [100, 60], ["50 Go/a", "20 Go/b"], priority, away: [0])
    == ["Go/a Go/b", ""]
}

test "what's mostly away doesn't push another file off a stick at hand" {
  outline = marked("50 Go/a, 20 Go/b, 40 x", whole: ["Go"])
  expect divide(outline, [100, 100], ["50 Go/a", "20 Go/b, 40 x"], away: [0]) == ["Go/a Go/b", "x"]
}

test "a repack gathers what's at hand, and leaves the away stick alone" {
  outline = marked("30 Go/a, 30 Go/b, 30 Py/a, 30 Py/b")
  held: List<Text> = ["30 Go/a", "30 Go/b, 30 Py/a", "30 Py/b"]
  loads = divide(outline, [100, 100, 100], held, :fewest_cuts, away: [0])
  expect loads[0] == "Go/a" and loads.any(load => load.contains("Py/a Py/b"))
  expect loads.count(load => load.contains("Go/b")) == 1
}

test "what overflows stays at hand, though that cuts more and a newcomer has to wait" {
  outline = marked("10 Go/a, 30 Go/b, 45 Go/c, 40 new")
  held: List<Text> = ["10 Go/a", "30 Go/b, 20 Go/c", ""]
  loads = divide(outline, [100, 50, 50], held, each(Priority.all), away: [0])
  expect loads.map(load => load.contains("Go/b") or load.contains("Go/c")) == [false, true, true]
}

test "an index stays at hand, unless the away stick has it too" {
  outline = marked("1 Go/index, 9 Go/a", indexed: ["Go"])
  expect divide(outline, [10, 10], ["9 Go/a", "1 Go/index"], away: [0])
    == ["Go/a Go/index", "Go/index"]
  expect divide(outline, [10, 10], ["9 Go/a, 1 Go/index", "1 Go/index"], away: [0])
    == ["Go/a Go/index", ""]
}

test "the rules keep a file at hand, even if the planner proposes to send it away" {
  job = Job(marked("5 a, 6 b"), sticks([20, 10], away: [0]))
  both = ["a", "b"].map(path => position(job.outline, path))
  expect Plan(job, [both, []], to_keep: both).loads.map(files_on) == ["b", "a"]
}

test "new material goes to a stick at hand, though that cuts the library's own folder" {
  outline = marked("45 Go/a, 20 Go/b, 30 Rust/a, 5 loose")
  expect divide(outline, [200, 100], ["40 Go/a", ""], each(Priority.all), away: [0])
    == ["Go/a Go/b", "Rust/a loose"]
  expect divide(outline, [200, 70, 30], away: [0]) == ["", "Go/a Go/b loose", "Rust/a"]
}

test "a new folder waits if it would be cut at hand, but not for a folder that's cut already" {
  expect divide(marked("60 new/a, 60 new/b"), [200, 70, 70], away: [0]) == ["new/a new/b", "", ""]
  outline = marked("10 Go/a, 10 Go/b, 5 Go/new")
  expect divide(outline, [200, 10, 5], ["10 Go/a", "10 Go/b", ""], away: [0])
    == ["Go/a", "Go/b", "Go/new"]
}

test "a new folder isn't cut at hand just to save copying an index" {
  outline = marked("1 index, 5 b, 5 c, 60 new/a, 60 new/b", indexed: [""])
  expect divide(outline, [200, 70, 70], ["", "1 index, 5 b", "1 index, 5 c"], away: [0])
    == ["index new/a new/b", "b index", "c index"]
}

test "a tight fit at hand is found, so that nothing waits" {
  outline = marked("25 a/x, 20 a/y, 24 b/x, 20 b/y, 35 c/x, 30 d/x, 26 e/x, 10 f/x, 10 f/y")
  expect divide(outline, [500, 100, 100], away: [0])[0] == ""
}

// A month with some sticks away. Each list has a stick's files, before and in the plan.
data Month { model: Model, before: List<List<Text>>, after: List<List<Text>> }

fn month(seed: u64, priority: Priority) -> Month {
  var rng = random.new(seed)
  var scene = RealScene.draw(edit rng), record: Record = Map()
  if rng.below(5) > 0 { record = record_of(make_plan(scene.job())) }
  scene.pass_month(edit rng)
  scene.lend(edit rng)

  // A month's growth alone would seldom push anything off the sticks at hand.
  if rng.below(2) == 0 {
    for edit stick in scene.sticks {
      if not stick.is_away { stick.capacity /= 2 }
    }
  }

  planned = record_of(make_plan(scene.job(), record, priority))
  Month {
    model: Model(scene),
    before: scene.sticks.map(stick => paths_on(record, stick)),
    after: scene.sticks.map(stick => paths_on(planned, stick)),
  }
}

fn Month.sticks(self, is_away: Bool) -> List<Size> {
  all = @model.scene.sticks
  List.filled_by(all.size, at => Size(at)).filter(at => all[at].is_away == is_away)
}

fn Month.has_place(self, number: Size, files: [Text]) -> Bool {
  company = files.flat_map(file => @model.company(file))
  @model.can_hold(@model.scene.sticks[number], @after[number] + company)
}

test "a file from a stick at hand waits only if none of those has a place for it" (
  seed: u64,
  priority: Priority,
) {
  // Few months send such a file away, so one that's known to is tried too.
  it = month(each(seed, 23), priority)
  (at_hand, away) = (it.sticks(false), it.sticks(true))
  for file in away.flat_map(number => it.after[number]) {
    was_at_hand = at_hand.any(number => it.before[number].has(file))
    is_repeated = it.model.is_in_index(file)
      and (at_hand.any(number => it.after[number].has(file))
        or away.any(number => it.before[number].has(file)))
    if was_at_hand and not is_repeated {
      expect not at_hand.any(number => it.has_place(number, [file]))
    }
  }
}

test "an away stick keeps what it alone holds, if that fits and no room had to be made" (
  seed: u64,
  priority: Priority,
) {
  it = month(seed, priority)
  chosen = it.model.chosen_files()
  for number in it.sticks(true) {
    held = it.before[number].filter(file => chosen.has(file))
    company = held.flat_map(file => it.model.company(file))
    fits = it.model.can_hold(it.model.scene.sticks[number], company)
    own = held
      .filter(file => not it.model.is_in_index(file))
      .filter(
        file => it.model.company(file).all(
          part => it.model.is_in_index(part)
            or it.before.count(paths => paths.has(part)) == if held.has(part) { 1 } else { 0 }
        )
      )

    // Room is only ever made for something that the stick didn't have.
    has_newcomer = it.after[number].any(file => not company.has(file))
    if fits and not has_newcomer { expect own.all(file => it.after[number].has(file)) }
  }
}

fn is_inside(file: Str, branch: Str) -> Bool { "{file}/".starts_with("{branch}/") }

// The number of folders that have files on several sticks, apart from the library's own. A folder
// in an index is only repeated.
fn Month.cuts(self, loads: [List<Text>]) -> Int {
  @model.paths.count(folder => {
    holders = loads.count(paths => paths.any(file => is_inside(file, folder)))
    holders > 1 and not @model.is_in_index(folder)
  })
}

test "no branch's new files wait if a stick at hand could take them without another cut" (
  seed: u64,
  priority: Priority,
) {
  it = month(seed, priority)
  for away in it.sticks(true) {
    for branch in it.model.paths.filter(path => path != "" and not it.model.is_in_index(path)) {
      waiting = it.after[away].filter(file => is_inside(file, branch))
      company =
        waiting.flat_map(file => it.model.company(file)).filter(path => it.model.is_file(path))
      is_new = not waiting.any(file => it.before[away].has(file))
      is_whole = company.all(file => waiting.has(file) or it.model.is_in_index(file))
      if waiting.is_empty() or not is_new or not is_whole { continue }

      for number in it.sticks(false).filter(number => it.has_place(number, waiting)) {
        var moved = copy it.after
        moved[away].retain(file => not is_inside(file, branch))
        moved[number].extend(company)
        expect it.cuts(moved) > it.cuts(it.after)
      }
    }
  }
}

test "a file that an away stick already has needn't be copied to stay at hand" {
  outline = marked("30 a, 60 b")
  expect divide(outline, [30, 60, 30], ["30 a", "30 a, 40 b", ""], away: [0]) == ["a", "b", ""]

  // It does stay where there's room, and it moves at hand if the away stick's copy won't do.
  expect divide(outline, [30, 90, 30], ["30 a", "30 a, 40 b", ""], away: [0]) == ["", "a b", ""]
  expect divide(outline, [30, 60, 30], ["20 a", "30 a, 40 b", ""], away: [0]) == ["", "b", "a"]
  expect divide(outline, [29, 60, 30], ["30 a", "30 a, 40 b", ""], away: [0]) == ["", "b", "a"]
}
