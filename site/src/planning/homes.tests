import ../rules/changes { changes_for, record_of }
import ../rules/fixtures { marked }
import ./planner { Priority, make_plan }
import ./scenes { Scene }
import ./small_plans { update }

test "a new file joins its folder, though another stick has more room" {
  outline = marked("4 a/x, 1 a/new, 4 b/x, 1 b/new")
  expect update(outline, [5, 50], ["4 a/x, 1 a/old", "4 b/x"]) == ["-a/old +a/new", "+b/new"]
}

test "when a folder outgrows its stick, only the new file goes elsewhere, with the index" {
  held: List<Text> = ["1 a/index, 8 a/x", "2 b/x"]
  outline = marked("1 a/index, 8 a/x, 3 a/new, 2 b/x", indexed: ["a"])
  expect update(outline, [10, 13], held) == ["", "+a/index +a/new"]
  expect update(outline, [10, 13], held, :fewest_cuts)
    == ["-a/index -a/x +b/x", "-b/x +a/index +a/new +a/x"]
}

test "when a whole folder grows, a small neighbor moves out of its way" {
  outline = marked("90 w/x, 2 w/new, 50 a/x, 47 a/y, 3 a/z", whole: ["w"])
  expect update(outline, [190, 100], ["90 w/x, 50 a/x, 47 a/y, 3 a/z", ""])
    == ["-a/z +w/new", "+a/z"]
}

test "a folder that's newly marked whole gathers where most of it is" {
  outline = marked("1 w/x, 1 w/y, 5 w/z", whole: ["w"])
  expect update(outline, [20, 10], ["1 w/x, 1 w/y", "5 w/z"]) == ["-w/x -w/y", "+w/x +w/y"]
}

test "a copy with an old date doesn't count toward where a folder gathers" {
  outline = marked("2\tMay\tw/x, 5\tJune\tw/y", whole: ["w"])
  expect update(outline, [10, 10], ["2\tMay\tw/x", "5\tMay\tw/y"]) == ["+w/y", "-w/y"]
}

test "a file is moved if that saves another from being left out" {
  expect update(marked("3 a, 4 b, 9 new"), [10, 10], ["3 a", "4 b"]) == ["-a +new", "+a"]
}

test "a file isn't dropped from its stick to make room for a larger newcomer" {
  expect update(marked("6 a, 6 b, 8 new"), [10, 10], ["6 a", "6 b"]) == ["", ""]
}

test "once a plan has been carried out, there's nothing more to do" (
  before: Scene,
  after: Scene,
  priority: Priority,
) {
  job = Scene { ..before, files: before.files + after.files }.job()
  record = record_of(make_plan(job, record_of(make_plan(before.job())), priority))
  expect changes_for(make_plan(job, record), record).all(changes => changes.is_empty())
}

test "when files are only removed, nothing is copied" (scene: Scene) {
  first = make_plan(scene.job())
  if not first.left_out.is_empty() { return }
  record = record_of(first)
  smaller = Scene { ..scene, files: scene.files[scene.files.size / 2..] }
  expect changes_for(make_plan(smaller.job(), record), record)
    .all(changes => changes.to_copy.is_empty())
}

test "full sticks aren't repacked just to carry one more byte" {
  outline = marked("998 a, 998 b, 999 c")
  expect update(outline, [1000, 1000], ["998 a", "998 b"], priority: :fewest_cuts) == ["", ""]
}

test "repacking moves nothing unless fewer folders end up cut" {
  outline = marked("1 a/x, 6 a/y, 6 a/z")
  expect update(outline, [9, 9, 9], ["1 a/x", "6 a/y", "6 a/z"], priority: :fewest_cuts)
    == ["", "", ""]
}

test "a file that two sticks are recorded with stays on the one that can keep it" {
  outline = marked("30 a, 50 Go/b, 80 Py/c, 60 Py/new")
  expect update(outline, [150, 40, 100], ["30 a, 50 Go/b, 50 Py/c", "", "30 a, 60 Py/new"])
    == ["-a +Py/c", "", ""]
}

test "a stick gives up what another has too, before it gives up its own" {
  expect update(marked("50 a, 10 b"), [55, 50, 50], ["50 a, 5 b", "50 a", ""]) == ["-a +b", "", ""]
  outline = marked("30 Py/a, 40 b, 60 Go/c, 60 Py/new")
  expect update(outline, [120, 40, 40], ["30 Py/a, 20 b, 60 Go/c", "30 Py/a", "40 b"])
    == ["-Py/a -b +Py/new", "", ""]
}
