import ./example
import ./rules/changes { Changes }
import ./rules/fixtures { files }

fn copied_example() -> Project {
  var project = example.first_visit()
  project.mark_as_copied(Map.of(project.setup.sticks, stick => (stick.id, files("1 a"))))
  project
}

test "a removed stick takes its record along, so the next to have its id starts empty" {
  var project = copied_example()
  project.remove_stick(1)
  expect project.setup.unused_id() == 1
  expect project.record.keys() == [0, 2, 3]
}

test "a new listing keeps the marks and the record" {
  var project = Project { ..copied_example(), listing: Frozen.of(files("1 a")) }
  project.setup.is_example = each(false, true)
  project.use_listing(files("2 b"), [])
  setup = Setup { ..copied_example().setup, is_example: false }
  expect project == Project { ..copied_example(), setup, listing: Frozen.of(files("2 b")) }
}

test "the preview names the marks that are lost once the listing is used" {
  var project = copied_example()
  project.setup.is_example = each(false, true)
  if each(false, true) { project.listing = Frozen.of(files("1 a")) }
  next = files("2 Manuals/MDN/x, 2 Courses")
  previewed = project.marks_lost_by(next)
  project.use_listing(next, [])
  expect previewed == project.setup.marks.lost_in(next)
}

test "one's own listing keeps only the sticks of the example" {
  var project = copied_example()
  project.use_listing(files("5 index.html"), [])
  expect project.setup == Setup { sticks: example.first_visit().setup.sticks }
  expect project.record.is_empty()
}

test "a backup with a path that leaves the library is refused" {
  backup = json.encode(copied_example())
  expect Project.from_backup(backup) == copied_example()
  expect Project.from_backup(backup.replace(`"a"`, each(`"../a"`, `"/a"`, `"a\nb"`))) is none
}

test "a backup that lists a folder as a file is refused" {
  backup = json.encode(Project { ..Project.empty(), listing: Frozen.of(files("1 a/x, 2 b")) })
  expect Project.from_backup(backup) is not none
  expect Project.from_backup(backup.replace(`"b"`, `"a"`)) is none
}

test "a backup in which two sticks share an id is refused" {
  var project = copied_example()
  project.setup.sticks[3].id = 0
  expect Project.from_backup(json.encode(project)) is none
}

test "a backup keeps a stick's label, and is refused if that's under the capacity" {
  var project = copied_example()
  project.setup.sticks[0].label = 16_000_000_000
  backup = json.encode(project)
  expect Project.from_backup(backup) == project
  expect Project.from_backup(backup.replace("16000000000", "15499999999")) is none
}

test "one's own listing ends the example, though it has a file like one of the example's" {
  var project = copied_example()
  project.use_listing(files("3 kB LÉEME.txt, 5 MB Manuals/Python/tutorial.pdf"), [])
  expect project.setup == Setup { sticks: example.first_visit().setup.sticks }
  expect project.record.is_empty()
}

fn changes_to_first_stick(project: Project) -> Changes {
  Changes.between(project.record.get(0) else Map(), project.listing.value)
}

test "a file is copied if it changed since the last listing, and not if it's listed as before" {
  var project = Project.empty(), before = (0, Text(""))
  for _ in 0..4 {
    (size, date) = (each(1, 2), Text(each("", "May", "June")))
    project.use_listing(files("{size}\t{date}\ta"), [])
    is_copied = not changes_to_first_stick(project).is_empty()
    is_redated = date != before.1 and date != "" and before.1 != ""
    if size != before.0 or is_redated { expect is_copied }
    if (size, date) == before { expect not is_copied }

    // The button is disabled when there's nothing to do.
    if is_copied {
      project.mark_as_copied(Map.of([0], id => (id, project.listing.value)))
    }

    before = (size, date)
  }
}
