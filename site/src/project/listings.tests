import ../rules/fixtures { files, sticks }
import ./steps { copied_example, mark_all }

test "a new listing keeps the marks and the record" {
  var project = Project { ..copied_example(), listing: Frozen.of(files("1 a")) }
  project.setup.is_example = each(false, true)
  project.use_listing(files("2 b"), [])
  setup = Setup { ..copied_example().setup, is_example: false }
  expect project == Project { ..copied_example(), setup, listing: Frozen.of(files("2 b")) }
}

test "the preview names the marks that are lost once the listing is used" {
  var project = copied_example()
  project.setup.is_example = each(false, true)
  if each(false, true) { project.listing = Frozen.of(files("1 a")) }
  next = files("2 Manuals/MDN/x, 2 Courses")
  previewed = project.marks_lost_by(next)
  project.use_listing(next, [])
  expect previewed == project.setup.marks.lost_in(next)
}

test "one's own listing keeps only the sticks of the example" {
  var project = copied_example()
  project.use_listing(files("5 index.html"), [])
  expect project.setup == Setup { sticks: example.first_visit().setup.sticks }
  expect project.record.is_empty()
}

test "one's own listing ends the example, though it has a file like one of the example's" {
  var project = copied_example()
  project.use_listing(files("3 kB LÉEME.txt, 5 MB Manuals/Python/tutorial.pdf"), [])
  expect project.setup == Setup { sticks: example.first_visit().setup.sticks }
  expect project.record.is_empty()
}

test "the box stays ticked when one's own listing replaces the example" {
  var project = copied_example()
  project.setup.leaves_notes = true
  project.use_listing(files("5 index.html"), [])
  expect project.setup.leaves_notes and project.record.is_empty()
}

fn changes_to_first_stick(project: Project) -> Changes {
  Changes.between(project.record.get(0) else Map(), project.listing.value)
}

test "a file is copied if it changed since the last listing, and not if it's listed as before" {
  var project = Project.empty(), before = (0, Text(""))
  project.setup.sticks = sticks([9])
  for _ in 0..4 {
    (size, date) = (each(1, 2), Text(each("", "May", "June")))
    project.use_listing(files("{size}\t{date}\ta"), [])
    is_copied = not changes_to_first_stick(project).is_empty()
    is_redated = date != before.1 and date != "" and before.1 != ""
    if size != before.0 or is_redated { expect is_copied }
    if (size, date) == before { expect not is_copied }

    // The button is disabled when there's nothing to do.
    if is_copied { mark_all(edit project) }

    before = (size, date)
  }
}
