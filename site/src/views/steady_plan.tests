// What leaves the plan as it is, so that the lists stay true to what's been copied.
import test_tabs { BrowserTab, css }
import ../project { Project, Setup }
import ../rules/fixtures { sticks }
import ./visits {
  all_lists, backup_of, check, lists_of, mark, open_recorded, open_with, restore, show_lists,
  use_listing,
}

with test_tabs

// Gives a date to each of the files in "5 kB a, 3 kB b".
fn dated(files: Str, date: Str = "May") -> Text {
  files.split_text(", ")
    .list()
    .map(file => {
      (size, path) = file.cut_last(' ')
      "{size}\t{date}\t{path else ""}"
    })
    .join(", ")
}

test "a check that finds nothing wrong leaves the other stick's list" {
  set_time_limit(120s)
  setup = Setup { sticks: sticks([150_000, 120_000]) }
  tab = open_with(setup, dated("30 kB Go/a, 70 kB Go/b, 70 kB Go/c"))
  expect lists_of(tab, "B") == ["Copy Go/a: New"]
  check(tab, "B", dated("30 kB Go/a", "July"))
  for _ in 0..2 {
    expect lists_of(tab, "A") == ["Copy Go/b: New", "Copy Go/c: New"] and lists_of(tab, "B") == []
    tab.reload()
  }

  show_lists(tab, "A")
  tab.click("Mark all as copied")
  expect Project.from_backup(backup_of(tab))?.record.get(0)?.keys().sorted() == ["Go/b", "Go/c"]
}

fn open_three(leaves_notes: Bool) -> BrowserTab {
  setup = Setup { sticks: sticks([81_000, 51_000, 71_000]), leaves_notes }
  open_with(setup, dated("60000 x, 40000 Py/b, 20000 y"))
}

test "in any order, checking the sticks that were copied finds their notes, and ends the work" {
  set_time_limit(120s)
  tab = open_three(true)
  var expected = all_lists(tab), waiting: List<Size> = [0, 1, 2]
  for pick in [each(0..3), each(0..2), 0] {
    number = waiting.remove(pick)
    file = ["60000 x", "20000 y", "40000 Py/b"][number]
    check(tab, "ABC"[number..number + 1], dated("{file}, 18 WHERE.txt", "July"))
    expected[number] = []
    expect all_lists(tab) == expected and tab.count(css(".gauge .theirs")) == 0
  }

  expect tab.is_disabled("Mark all as copied")
}

test "lending a stick that's done leaves the others' lists, and so does taking it back" {
  set_time_limit(120s)
  tab = open_three(false)
  mark(tab, "A")
  tab.click("Mark A away")
  expected: List<List<Text>> = [[], ["Copy y: New"], ["Copy Py/b: New"]]
  expect all_lists(tab) == expected
  tab.reload()
  expect all_lists(tab) == expected
  backup = backup_of(tab)
  tab.click("Mark all as copied")
  restore(tab, backup)
  expect all_lists(tab) == expected and tab.texts(css(".waiting")) == ["Away. Nothing is waiting."]
  tab.click("Mark A back")
  expect all_lists(tab) == expected
}

// A is recorded with all of `before`. It's away while the new listing is used and marked.
fn after_a_loan(megabytes: [Int], before: Str, after: Str) -> BrowserTab {
  setup = Setup { sticks: sticks(megabytes.map(size => size * 1_000_000)) }
  tab = open_recorded(setup, [dated(before), "", ""], dated(before))
  tab.click("Mark A away")
  use_listing(tab, dated(after))
  show_lists(tab, "A")
  tab.click("Mark all as copied")
  tab.click("Mark A back")
  tab
}

test "a stick's return doesn't undo copying, and nor does the same listing or a new plan" {
  set_time_limit(120s)
  before = "30 MB a, 50 MB Go/b, 50 MB Py/c"
  after = "30 MB a, 50 MB Go/b, 80 MB Py/c, 60 MB Py/new"
  tab = after_a_loan([150, 40, 100], before, after)
  expected: List<List<Text>> = [["Delete a: Belongs on C", "Copy Py/c: Changed"], [], []]
  expect all_lists(tab) == expected
  use_listing(tab, dated(after))
  expect all_lists(tab) == expected
  check(tab, "A", dated("{before}, 1 MB theirs", "July"))
  expect all_lists(tab) == expected and tab.is_visible("1 stranger (1 MB)")
}

test "a file that was waiting for a stick isn't left out when that returns" {
  set_time_limit(120s)
  before = "30 MB Py/a, 20 MB b, 60 MB Go/c"
  tab = after_a_loan([120, 40, 40], before, "30 MB Py/a, 40 MB b, 60 MB Go/c, 60 MB Py/new")
  expect all_lists(tab)
    == [["Delete Py/a: Belongs on B", "Delete b: Belongs on C", "Copy Py/new: New"], [], []]
  expect tab.is_visible("Left out")
}
