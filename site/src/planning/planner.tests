import random
import ../listing/listing { Version }
import ../rules/changes { record_of }
import ../rules/fixtures { files_on, marked, position, sticks }
import ./half_done { half_done }
import ./real_scenes { RealScene }
import ./scenes { Scene, folders, prefix }
import ./small_plans { divide }

test "a library that fits one stick isn't cut" {
  expect divide(marked("3 a/x, 4 b/y"), [5, 7]) == ["", "a/x b/y"]
}

test "a file that fits no stick doesn't get the rest cut" {
  expect divide(marked("4 a/x, 3 a/y, 99 a/huge, 4 b/x, 2 b/y"), [13, 10])
    == ["a/x a/y b/x b/y", ""]
}

test "the cut is made between the top folders, even though that leaves room unused" {
  expect divide(marked("4 a/x, 4 a/y, 1 b/x, 4 b/y"), [10, 5]) == ["a/x a/y", "b/x b/y"]
}

test "a folder that's too large is cut between its subfolders" {
  expect divide(marked("4 a/p/x, 4 a/p/y, 1 a/q/x, 4 a/q/y, 2 b"), [10, 5])
    == ["a/p/x a/p/y b", "a/q/x a/q/y"]
}

test "a folder that may be cut gives way to one that must stay whole" {
  outline = marked("5 a/x, 4 a/y, 4 w/x, 4 w/y", whole: ["w"])
  expect divide(outline, [9, 5, 4]) == ["w/x w/y", "a/x", "a/y"]
}

test "a repeated index takes room on each stick" {
  outline = marked("2 a/index, 6 a/x, 4 a/y", indexed: ["a"])
  expect divide(outline, [8, 6]) == ["a/index a/x", "a/index a/y"]
  expect divide(outline, [8, 5]) == ["a/index a/x", ""]
  expect divide(outline, [1, 3]) == ["", "a/index"]
}

test "there may be no sticks, or no files" {
  expect divide(marked("1 a"), []) == []
  expect divide(marked(""), [5]) == [""]
}

test "a tight fit that needs no cut below the top is found" {
  outline = marked("25 a/x, 20 a/y, 24 b/x, 20 b/y, 35 c/x, 30 d/x, 26 e/x, 10 f/x, 10 f/y")
  expect divide(outline, [100, 100]) == ["a/x a/y c/x f/x f/y", "b/x b/y d/x e/x"]
}

// This goes by paths alone, so it would notice a mistake in what the claims say.
test "every plan keeps the rules, as read from its paths" (scene: Scene) {
  (files, job) = (scene.listing(), scene.job())
  (marks, plan) = (job.outline.marks, make_plan(job))
  chosen =
    files.keys().filter(path => not marks.skipped.any(folder => path.starts_with(prefix(folder))))
  carried = plan.loads.map(load => files_on(load).words().list().map(path => Text(path)))

  for stick, paths in carried {
    expect paths.sum(path => files[path].size) <= job.sticks[stick].capacity
    expect paths.all(path => chosen.has(path))
    for folder in folders.filter(folder => paths.any(path => path.starts_with(prefix(folder)))) {
      for path in chosen.filter(path => not paths.has(path)) {
        expect not (marks.whole.has(folder) and path.starts_with(prefix(folder)))
        expect not (marks.indexes.has(folder) and path.starts_with("{prefix(folder)}index"))
      }
    }
  }

  for path in chosen {
    copies = carried.count(paths => paths.has(path))
    expect plan.left_out.has(position(job.outline, path)) == (copies == 0)
    expect copies <= 1
      or marks.indexes.any((folder, _) => path.starts_with("{prefix(folder)}index"))
  }
}

test "no stick has room for anything that's left out" (scene: Scene) {
  plan = make_plan(scene.job())
  for at, _ in plan.left_out {
    for load in plan.loads {
      var tried = copy load
      expect not tried.add(at)
    }
  }
}

// The rules would mend a bad proposal, and so hide a fault in the planner from the other tests.
test "the rules add nothing to the planner's proposal, and take nothing from it" (
  seed: u64,
  priority: Priority,
  is_half_done: Bool,
) {
  var rng = random.new(seed)
  var (scene, record) = if is_half_done {
    half_done(seed)
  } else {
    (RealScene.draw(edit rng), Map())
  }

  for _ in 0..2 {
    job = scene.job()
    lending = Lending(job, record, files_to_keep_at_hand(job, record))
    draft = best_draft(job, Homes(job, record), lending, priority)
    plan = make_plan(job, record, priority)
    free = job.outline.positions_where(at => job.outline.roles[at] == :free)
    for stick, load in plan.loads {
      expect free.filter(at => load.holds(at)) == free.filter(at => draft.holds(stick, at))
      expect load.room() == draft.rooms[stick]
    }

    record = record_of(plan)
    scene.pass_month(edit rng)
  }
}

test "folders that can fill the sticks exactly aren't cut" (shares: [(u8, u8); 8]) {
  var capacities = [0, 0, 0], lines = List<Text>()
  for folder, (size, stick) in shares {
    capacities[stick % 3] += Int(size) + 1
    lines.push("{size} f{folder}/x, 1 f{folder}/y")
  }

  plan = make_plan(Job(marked(lines.join(", ")), sticks(capacities)))
  expect plan.left_out.is_empty()
  expect plan.outline.positions_where(at => at > 0 and plan.is_cut(at)) == []
}

test "a file that fits no stick is planned for as if it were skipped" (
  seed: u64,
  priority: Priority,
) {
  var rng = random.new(seed)
  var scene = RealScene.draw(edit rng), record: Record = Map()
  if rng.below(2) == 0 {
    record = record_of(make_plan(scene.job()))
    scene.pass_month(edit rng)
  }

  path = "{prefix(folders[rng.below(folders.size)])}huge"
  scene.files[path] = Version { size: 1 << 40 }
  job = scene.job()

  // In a whole folder or an index, it holds back what has to go with it.
  if job.outline.roles[position(job.outline, path)] == :bound { return }
  scene.marks.set_chosen(path, false)
  expect record_of(make_plan(job, record, priority))
    == record_of(make_plan(scene.job(), record, priority))
}
