import ./lists
import ./planning/planner { make_plan }
import ./rules/fixtures { files_on, marked }
import ./rules/job { Job }
import ./rules/stick { Format, Stick }

test "a reason names what's in the way" {
  outline = marked("9 GB a/index, 1 w/a:b, 5 GB disc.iso", whole: ["w"], indexed: ["a"])
  stick = Stick { id: 0, name: "A", capacity: 8_000_000_000, format: :fat32 }
  expect lists.left_out(make_plan(Job(outline, [stick]))).map(line => line.why) == [
    "disc.iso is over FAT32's limit of 4 GiB. It needs a large stick in exFAT or NTFS.",
    "The index of “a” needs 9 GB, which is more than any stick holds.",
    `A stick can't store the name “a:b”. It has one of " * : < > ? |, or differs from another only by case.`,
  ]
}

test "with no sticks, only adding one can help" {
  expect advice(make_plan(Job(marked("1 a/x, 2 b"), []))) == "You could add a stick."
}

const two_formats: List<Stick> = [
  Stick { id: 0, name: "A", capacity: 16_000_000_000, format: :fat32 },
  Stick { id: 1, name: "B", capacity: 8_000_000_000, format: :exfat },
]

test "the free space on a stick that can't take a file isn't given as too little" {
  plan = make_plan(Job(marked("7 GB one.iso, 5 GB two.iso"), two_formats))
  expect lists.left_out(plan).map(line => line.why) == [
    "It needs 5 GB, and any stick with that much free either can't store it or has blocks that are too large.",
  ]
}

test "NTFS's records aren't blamed on its blocks" {
  fat32 = Stick { id: 0, name: "A", capacity: 8192, format: :fat32 }
  plan = make_plan(Job(marked("1 a, 1 b"), [fat32, Stick { ..fat32, id: 1, format: :ntfs }]))
  expect lists.left_out(plan).map(line => line.why) == [
    "It needs 8.19 kB, and any stick with that much free either can't store it or would need more room for it.",
  ]
}

test "another format isn't suggested when a name is in the way too" {
  outline = marked(each("1 w/a:b, 5 GB w/disc.iso", "5 GB why?/disc.iso"), whole: ["w"])
  expect advice(make_plan(Job(outline, two_formats)))
    == "Where a stick can't store a name, rename that file or folder."
}

fn seven_gigabytes(format: Format, id: Size = 0) -> Stick {
  Stick { id, name: "A", capacity: 7_000_000_000, format }
}

const odd_names = "1 aux.c, 1 CON, 1 nul.tar.gz, 1 Lpt9/x.html, 1 a., 1 b /x.html, 1 auxiliary.c, 1 com10.txt, 1 my.aux, 1 .htaccess"

test "a device's name is left out, and so is one that ends in a dot or a space" {
  plan = make_plan(Job(marked(odd_names), [seven_gigabytes(each(:fat32, :exfat, :ntfs))]))
  expect files_on(plan.loads[0]) == ".htaccess auxiliary.c com10.txt my.aux"
  expect lists.left_out(plan).map(line => "{line.path}: {line.why}") == [
    "a.: A stick can't store the name “a.”. It ends in a dot.",
    "aux.c: A stick can't store the name “aux.c”. Windows keeps “aux” for a device.",
    "CON: A stick can't store the name “CON”. Windows keeps “CON” for a device.",
    "nul.tar.gz: A stick can't store the name “nul.tar.gz”. Windows keeps “nul” for a device.",
    "b /x.html: A stick can't store the name “b ”. It ends in a space.",
    "Lpt9/x.html: A stick can't store the name “Lpt9”. Windows keeps “Lpt9” for a device.",
  ]
  expect advice(plan) == "Where a stick can't store a name, rename that file or folder."
}

test "with exact sizes, any name is carried" {
  expect make_plan(Job(marked(odd_names), [seven_gigabytes(:exact)])).left_out.is_empty()
}

fn api_pages(count: Int) -> Text {
  pages = List.filled_by(count, n => "2000 api/function-{n.zero_pad(5)}.html")
  "1 MB x.pdf, {pages.join(", ")}"
}

test "FAT32 takes nothing from a folder whose table of names is over 2 MiB" {
  set_time_limit(120s)
  fat32 = seven_gigabytes(:fat32)
  expect make_plan(Job(marked(api_pages(16_383)), [fat32])).left_out.is_empty()

  crowded = marked(api_pages(16_384))
  plan = make_plan(Job(crowded, [fat32]))
  expect files_on(plan.loads[0]) == "x.pdf" and plan.left_out.size == 16_384
  expect Set.of(lists.left_out(plan).map(line => line.why)).keys()
    == ["The folder “api” has more names than FAT32 can hold. It needs a stick in exFAT or NTFS."]
  expect advice(plan).contains("exFAT or NTFS") and not advice(plan).contains("skip")
  expect make_plan(Job(crowded, [fat32, seven_gigabytes(:exfat, id: 1)])).left_out.is_empty()
}

test "in a crowded folder a refused name is blamed first, and then the folder" {
  filler = "n".repeat(900_000)
  (prefix, folder) = each(("", "Library"), ("docs/api/", "api"))
  outline = marked("1 {prefix}{filler}, 1 {prefix}aux, 5 GB {prefix}a.iso, 1 {prefix}sub/x")
  whys = Map.of(
    lists.left_out(make_plan(Job(outline, [seven_gigabytes(:fat32)]))),
    line => (line.path, line.why),
  )
  expect whys["{prefix}aux"].starts_with("A stick can't store the name “aux”.")
  expect whys[prefix + each("a.iso", "sub/x")].starts_with("The folder “{folder}” has more names")
}
