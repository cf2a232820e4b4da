import ../rules/fixtures { files_on, marked, sticks }
import ../rules/outline { Outline }

fn divide(outline: Frozen<Outline>, capacities: [Int]) -> List<Text> {
  make_plan(Job(outline, sticks(capacities))).loads.map(files_on)
}

test "a library that fits one stick isn't cut" {
  expect divide(marked("3 a/x, 4 b/y"), [5, 7]) == ["", "a/x b/y"]
}

test "the cut is made between the top folders, even though that leaves room unused" {
  expect divide(marked("4 a/x, 4 a/y, 1 b/x, 4 b/y"), [10, 5]) == ["a/x a/y", "b/x b/y"]
}

test "a folder that's too large is cut between its subfolders" {
  expect divide(marked("4 a/p/x, 4 a/p/y, 1 a/q/x, 4 a/q/y, 2 b"), [10, 5])
    == ["a/p/x a/p/y b", "a/q/x a/q/y"]
}

test "a folder that may be cut gives way to one that must stay whole" {
  outline = marked("5 a/x, 4 a/y, 4 w/x, 4 w/y", whole: ["w"])
  expect divide(outline, [9, 5, 4]) == ["w/x w/y", "a/x", "a/y"]
}

test "a repeated index takes room on each stick" {
  outline = marked("2 a/index, 6 a/x, 4 a/y", indexed: ["a"])
  expect divide(outline, [8, 6]) == ["a/index a/x", "a/index a/y"]
  expect divide(outline, [8, 5]) == ["a/index a/x", ""]
  expect divide(outline, [1, 3]) == ["", "a/index"]
}

test "there may be no sticks, or no files" {
  expect divide(marked("1 a"), []) == []
  expect divide(marked(""), [5]) == [""]
}
