import ./lists
import ./planning/planner { make_plan }
import ./rules/fixtures { marked }
import ./rules/job { Job }
import ./rules/stick { Stick }

test "a reason names what's in the way" {
  outline = marked("9 GB a/index, 1 w/a:b, 5 GB disc.iso", whole: ["w"], indexed: ["a"])
  stick = Stick { id: 0, name: "A", capacity: 8_000_000_000, format: :fat32 }
  expect lists.left_out(make_plan(Job(outline, [stick]))).map(line => line.why) == [
    "disc.iso is over FAT32's limit of 4 GiB. It needs a large stick in exFAT or NTFS.",
    "The index of “a” needs 9 GB, which is more than any stick holds.",
    `A stick can't store the name “a:b”. It has one of " * : < > ? |, or differs from another only by case.`,
  ]
}

test "with no sticks, only adding one can help" {
  expect advice(make_plan(Job(marked("1 a/x, 2 b"), []))) == "You could add a stick."
}
