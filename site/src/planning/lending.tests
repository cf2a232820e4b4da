import random
import ../listing/listing { Listing }
import ../rules/changes { Record, changes_for, record_of }
import ../rules/fixtures { files, files_on, marked, position, sticks }
import ../rules/outline { Outline }
import ../rules/plan { Plan }
import ./model { Model }
import ./planner { Priority, make_plan }
import ./real_scenes { RealScene }

fn first_away(outline: Frozen<Outline>, capacities: [Int]) -> Job {
  var all = sticks(capacities)
  all[0].is_away = true
  Job(outline, all)
}

// Gives the files that each stick is to have, when the first is away.
fn divide(
  held: [Text],
  outline: Frozen<Outline>,
  capacities: [Int],
  priority: Priority = :least_copying,
) -> List<Text> {
  var record: Record = Map()
  for id, text in held { record[id] = files(text) }
  make_plan(first_away(outline, capacities), record, priority).loads.map(files_on)
}

test "a folder that's newly whole gathers at hand, unless there's no place for it" {
  (outline, priority) = (marked("50 Go/a, 20 Go/b", whole: ["Go"]), each(Priority.all))
  expect divide(["50 Go/a", "20 Go/b"], outline, [100, 100], priority) == ["", "Go/a Go/b"]
  expect divide(["50 Go/a", "20 Go/b"], outline, [100, 60], priority) == ["Go/a Go/b", ""]
}

test "what's mostly away doesn't push another file off a stick at hand" {
  outline = marked("50 Go/a, 20 Go/b, 40 x", whole: ["Go"])
  expect divide(["50 Go/a", "20 Go/b, 40 x"], outline, [100, 100]) == ["Go/a Go/b", "x"]
}

test "a repack gathers what's at hand, and leaves the away stick alone" {
  outline = marked("30 Go/a, 30 Go/b, 30 Py/a, 30 Py/b")
  held: List<Text> = ["30 Go/a", "30 Go/b, 30 Py/a", "30 Py/b"]
  loads = divide(held, outline, [100, 100, 100], :fewest_cuts)
  expect loads[0] == "Go/a" and loads.any(load => load.contains("Py/a Py/b"))
  expect loads.count(load => load.contains("Go/b")) == 1
}

test "what overflows stays at hand, though that cuts more and a newcomer has to wait" {
  outline = marked("10 Go/a, 30 Go/b, 45 Go/c, 40 new")
  expect divide(["10 Go/a", "30 Go/b, 20 Go/c", ""], outline, [100, 50, 50], each(Priority.all))
      .map(load => load.contains("Go/b") or load.contains("Go/c"))
    == [false, true, true]
}

test "an index stays at hand, unless the away stick has it too" {
  outline = marked("1 Go/index, 9 Go/a", indexed: ["Go"])
  expect divide(["9 Go/a", "1 Go/index"], outline, [10, 10]) == ["Go/a Go/index", "Go/index"]
  expect divide(["9 Go/a, 1 Go/index", "1 Go/index"], outline, [10, 10]) == ["Go/a Go/index", ""]
}

test "the rules keep a file at hand, even if the planner proposes to send it away" {
  job = first_away(marked("5 a, 6 b"), [20, 10])
  both = ["a", "b"].map(path => position(job.outline, path))
  expect Plan(job, [both, []], to_keep: both).loads.map(files_on) == ["b", "a"]
}

test "new material goes to a stick at hand, though that cuts the library's own folder" {
  outline = marked("45 Go/a, 20 Go/b, 30 Rust/a, 5 loose")
  expect divide(["40 Go/a", ""], outline, [200, 100], each(Priority.all))
    == ["Go/a Go/b", "Rust/a loose"]
  expect divide([], outline, [200, 70, 30]) == ["", "Go/a Go/b loose", "Rust/a"]
}

test "a new folder waits if it would be cut at hand, but not for a folder that's cut already" {
  expect divide([], marked("60 new/a, 60 new/b"), [200, 70, 70]) == ["new/a new/b", "", ""]
  outline = marked("10 Go/a, 10 Go/b, 5 Go/new")
  expect divide(["10 Go/a", "10 Go/b", ""], outline, [200, 10, 5]) == ["Go/a", "Go/b", "Go/new"]
}

test "a new folder isn't cut at hand just to save copying an index" {
  outline = marked("1 index, 5 b, 5 c, 60 new/a, 60 new/b", indexed: [""])
  expect divide(["", "1 index, 5 b", "1 index, 5 c"], outline, [200, 70, 70])
    == ["index new/a new/b", "b index", "c index"]
}

test "a tight fit at hand is found, so that nothing waits" {
  outline = marked("25 a/x, 20 a/y, 24 b/x, 20 b/y, 35 c/x, 30 d/x, 26 e/x, 10 f/x, 10 f/y")
  expect divide([], outline, [500, 100, 100])[0] == ""
}

// A month with some sticks away. Each list has a stick's files, before and in the plan.
data Month { model: Model, before: List<List<Text>>, after: List<List<Text>> }

fn month(seed: u64, priority: Priority) -> Month {
  var rng = random.new(seed)
  var scene = RealScene.draw(edit rng), record: Record = Map()
  if rng.below(5) > 0 { record = record_of(make_plan(scene.job())) }
  scene.pass_month(edit rng)
  scene.lend(edit rng)

  // A month's growth alone would seldom push anything off the sticks at hand.
  if rng.below(2) == 0 {
    for edit stick in scene.sticks {
      if not stick.is_away { stick.capacity /= 2 }
    }
  }

  planned = record_of(make_plan(scene.job(), record, priority))
  Month {
    model: Model(scene),
    before: scene.sticks.map(stick => paths_in(record.get(stick.id) else Map())),
    after: scene.sticks.map(stick => paths_in(planned[stick.id])),
  }
}

fn paths_in(listing: Listing) -> List<Text> { listing.map((path, _) => Text(path)) }

fn Month.sticks(self, is_away: Bool) -> List<Size> {
  all = @model.scene.sticks
  List.filled_by(all.size, at => Size(at)).filter(at => all[at].is_away == is_away)
}

fn Month.has_place(self, stick: Size, files: [Text]) -> Bool {
  company = files.flat_map(file => @model.company(file))
  @model.can_hold(@model.scene.sticks[stick], @after[stick] + company)
}

test "a file from a stick at hand waits only if none of those has a place for it" (
  seed: u64,
  priority: Priority,
) {
  // Few months send such a file away, so one that's known to is tried too.
  it = month(each(seed, 23), priority)
  (at_hand, away) = (it.sticks(false), it.sticks(true))
  for file in away.flat_map(stick => it.after[stick]) {
    was_at_hand = at_hand.any(stick => it.before[stick].has(file))
    is_repeated = it.model.is_in_index(file)
      and (at_hand.any(stick => it.after[stick].has(file))
        or away.any(stick => it.before[stick].has(file)))
    if was_at_hand and not is_repeated {
      expect not at_hand.any(stick => it.has_place(stick, [file]))
    }
  }
}

test "an away stick keeps what it alone holds, if that fits and no room had to be made" (
  seed: u64,
  priority: Priority,
) {
  it = month(seed, priority)
  chosen = it.model.chosen_files()
  for stick in it.sticks(true) {
    held = it.before[stick].filter(file => chosen.has(file))
    company = held.flat_map(file => it.model.company(file))
    fits = it.model.can_hold(it.model.scene.sticks[stick], company)
    own = held
      .filter(file => not it.model.is_in_index(file))
      .filter(
        file => it.model.company(file).all(
          part => it.model.is_in_index(part)
            or it.before.count(paths => paths.has(part)) == if held.has(part) { 1 } else { 0 }
        )
      )

    // Room is only ever made for something that the stick didn't have.
    has_newcomer = it.after[stick].any(file => not company.has(file))
    if fits and not has_newcomer { expect own.all(file => it.after[stick].has(file)) }
  }
}

fn is_inside(file: Str, branch: Str) -> Bool { "{file}/".starts_with("{branch}/") }

// The number of folders that have files on several sticks, apart from the library's own. A folder
// in an index is only repeated.
fn Month.cuts(self, loads: [List<Text>]) -> Int {
  @model.paths.count(folder => {
    holders = loads.count(paths => paths.any(file => is_inside(file, folder)))
    holders > 1 and not @model.is_in_index(folder)
  })
}

test "no branch's new files wait if a stick at hand could take them without another cut" (
  seed: u64,
  priority: Priority,
) {
  it = month(seed, priority)
  for away in it.sticks(true) {
    for branch in it.model.paths.filter(path => path != "" and not it.model.is_in_index(path)) {
      waiting = it.after[away].filter(file => is_inside(file, branch))
      company =
        waiting.flat_map(file => it.model.company(file)).filter(path => it.model.is_file(path))
      is_new = not waiting.any(file => it.before[away].has(file))
      is_whole = company.all(file => waiting.has(file) or it.model.is_in_index(file))
      if waiting.is_empty() or not is_new or not is_whole { continue }

      for stick in it.sticks(false).filter(stick => it.has_place(stick, waiting)) {
        var moved = copy it.after
        moved[away].retain(file => not is_inside(file, branch))
        moved[stick].extend(company)
        expect it.cuts(moved) > it.cuts(it.after)
      }
    }
  }
}

test "a file that an away stick already has needn't be copied to stay at hand" {
  outline = marked("30 a, 60 b")
  expect divide(["30 a", "30 a, 40 b", ""], outline, [30, 60, 30]) == ["a", "b", ""]

  // It does stay where there's room, and it moves at hand if the away stick's copy won't do.
  expect divide(["30 a", "30 a, 40 b", ""], outline, [30, 90, 30]) == ["", "a b", ""]
  expect divide(["20 a", "30 a, 40 b", ""], outline, [30, 60, 30]) == ["", "b", "a"]
  expect divide(["30 a", "30 a, 40 b", ""], outline, [29, 60, 30]) == ["", "b", "a"]
}
