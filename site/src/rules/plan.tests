import ./fixtures { files_on, marked, position, sticks }
import ./stick { Stick }

fn reason(plan: Plan, path: Str) -> Reason? { plan.left_out.get(position(plan.outline, path)) }

test "a proposal that would overfill a stick is cut short, and the rest is left out" {
  outline = marked(
    "1 index, 5 a, 5 b, 10 c, 6 w/x, 6 w/y, 3 old",
    whole: ["w"],
    indexed: [""],
    skipped: ["old"],
  )
  proposal = ["a", "b", "old"].map(path => position(outline, path))
  plan = Plan(Job(outline, sticks([10])), [proposal])
  expect files_on(plan.loads[0]) == "a index"
  expect reason(plan, each("a", "index", "old")) is none
  expect reason(plan, "b") == :no_room(6)
  expect reason(plan, "c") == :too_large(11)
  expect reason(plan, "w/x") == :too_large(13)
}

test "a file is blamed on FAT32 only if no other stick could take it" {
  outline = marked("5 GB w/disc.iso, 1 w/notes, 7 GB other.iso", whole: ["w"])
  fat32 = Stick { id: 0, name: "A", capacity: 8_000_000_000, format: :fat32 }
  other = Stick { ..fat32, id: 1, format: :exact }
  obstacle = Obstacle { entry: position(outline, "w/disc.iso"), objection: :over_fat32_limit }
  expect reason(Plan(Job(outline, [fat32]), [[]]), "w/notes") == :refused(obstacle)
  crowded = Plan(Job(outline, [fat32, other]), [[], [position(outline, "other.iso")]])
  expect reason(crowded, "w/notes") == :no_room(5_000_000_001)
  expect reason(Plan(Job(outline, []), []), "w/notes") == :no_sticks
}

test "of a proposal to put everything on both sticks, only the index is repeated" {
  outline = marked("1 index, 1 a, 1 b, 1 w/x, 1 w/y", whole: ["w"], indexed: [""])
  first = ["a", "w/x"].map(path => position(outline, path))
  plan = Plan(Job(outline, sticks([9, 9])), [first, outline.positions_where(_ => true)])
  expect plan.loads.map(files_on) == ["a index w/x w/y", "b index"]
}

test "what fits is carried, even if the planner proposes nothing" {
  outline = marked("1 index, 5 a, 5 b, 5 c, 3 w/x, 1 w/y", whole: ["w"], indexed: [""])
  plan = Plan(Job(outline, sticks([10, 6])), [[], []])
  expect plan.loads.map(files_on) == ["a index w/x w/y", "b index"]
  expect plan.left_out.values() == [:no_room(6)]
}

test "of two names that differ only by case, skipping either lets the other go" {
  (skipped, carried) = each(("Man", "man/y"), ("man", "Man/x"))
  outline = marked("1 Man/x, 1 man/y", skipped: [skipped])
  fat32 = Stick { id: 0, name: "A", capacity: 1_000_000, format: :fat32 }
  expect Plan(Job(outline, [fat32]), [[]]).loads.map(files_on) == [carried]
}
