import ./lists
import ./planning/planner { make_plan }
import ./rules/fixtures { marked }
import ./rules/job { Job }
import ./rules/stick { Stick }

test "a reason names what's in the way" {
  outline = marked("9 GB a/index, 1 w/a:b, 5 GB disc.iso", whole: ["w"], indexed: ["a"])
  stick = Stick { id: 0, name: "A", capacity: 8_000_000_000, format: :fat32 }
  expect lists.left_out(make_plan(Job(outline, [stick]))).map(line => line.why) == [
    "disc.iso is over FAT32's limit of 4 GiB. It needs a large stick in exFAT or NTFS.",
    "The index of “a” needs 9 GB, which is more than any stick holds.",
    `A stick can't store the name “a:b”. It has one of " * : < > ? |, or differs from another only by case.`,
  ]
}

test "with no sticks, only adding one can help" {
  expect advice(make_plan(Job(marked("1 a/x, 2 b"), []))) == "You could add a stick."
}

const two_formats: List<Stick> = [
  Stick { id: 0, name: "A", capacity: 16_000_000_000, format: :fat32 },
  Stick { id: 1, name: "B", capacity: 8_000_000_000, format: :exfat },
]

test "the free space on a stick that can't take a file isn't given as too little" {
  plan = make_plan(Job(marked("7 GB one.iso, 5 GB two.iso"), two_formats))
  expect lists.left_out(plan).map(line => line.why) == [
    "It needs 5 GB, and any stick with that much free either can't store it or has blocks that are too large.",
  ]
}

test "NTFS's records aren't blamed on its blocks" {
  fat32 = Stick { id: 0, name: "A", capacity: 8192, format: :fat32 }
  plan = make_plan(Job(marked("1 a, 1 b"), [fat32, Stick { ..fat32, id: 1, format: :ntfs }]))
  expect lists.left_out(plan).map(line => line.why) == [
    "It needs 8.19 kB, and any stick with that much free either can't store it or would need more room for it.",
  ]
}

test "another format isn't suggested when a name is in the way too" {
  outline = marked(each("1 w/a:b, 5 GB w/disc.iso", "5 GB why?/disc.iso"), whole: ["w"])
  expect advice(make_plan(Job(outline, two_formats)))
    == "Where a stick can't store a name, rename that file or folder."
}
