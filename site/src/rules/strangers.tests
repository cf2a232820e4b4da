import ../lists
import ../planning/planner { make_plan }
import ../wording
import ./fixtures { files, files_on, marked }
import ./job { Job }
import ./plan { Plan }
import ./stick { Format }

fn beside(strangers: Str, library: Str, format: Format, capacity: Int) -> Plan {
  stick = Stick { id: 3, name: "A", capacity, format, label: 32_000_000_000 }
  make_plan(Job(marked(library), [stick.with_strangers(files(strangers))]))
}

fn reasons(plan: Plan) -> List<Text> { lists.left_out(plan).map(line => line.why) }

test "strangers and their folders take whole blocks" {
  (count, carried) = each((50, "v.mp4"), (58, "v.mp4"), (59, ""), (100, ""))
  strangers = List.filled_by(count, n => "1 s{n}").join(", ")
  expect files_on(beside(strangers, "9 MB v.mp4", :fat32, 10_000_000).loads[0]) == carried
  expect beside("1 a/b/x", "", :fat32, 1 << 20).loads[0].room() == (1 << 20) - 4 * 16_384
  expect beside("1 a/b/x", "", :ntfs, 1 << 20).loads[0].room() == (1 << 20) - 4 * 5120
}

test "a stick that strangers fill isn't given even an empty file" {
  plan = beside(each("100 x", "120 x"), "0 a, 10 b, 101 c", :exact, 100)
  expect reasons(plan) == [
    "Strangers fill A.",
    "Strangers fill A.",
    "It needs 101 B, which is more than any stick holds.",
  ]
  expect files_on(beside("99 x", "0 a, 1 b", :exact, 100).loads[0]) == "a b"
}

test "a clash is the same path, a file against a folder, or another case" {
  (stranger, file, blamed, if_exact) = each(
    ("go/a", "go/a", "go/a", true),
    ("go", "go/a", "go", true),
    ("go/a/x", "go/a", "go/a", true),
    ("GO/Á", "go/á", "go/á", false),
    ("Go", "go/a", "go", false),
    ("go/A/x", "go/a", "go/a", false),
  )
  format = each(Format.all)
  plan = beside("1 {stranger}", "1 {file}", format, 1 << 30)
  if format == :exact and not if_exact {
    expect plan.left_out.is_empty()
  } else {
    expect reasons(plan) == ["On A, “{blamed}” would clash with the stranger “{stranger}”."]
    expect wording.advice(plan).contains("move them off")
      and not wording.advice(plan).contains("skip")
  }
}

test "a folder is shared with strangers" {
  expect beside(each("1 go/x", "1 Go/x", "1 go/ab"), "1 go/a", :fat32, 1 << 30).left_out.is_empty()
}
