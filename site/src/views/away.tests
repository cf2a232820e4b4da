// A stick that's lent out.
import test_tabs { BrowserTab, css, open_tab }
import ../project { Project, Setup }
import ../rules/fixtures { files, sticks }
import ./visits {
  all_lists, backup_of, lists_of, mark, open_recorded, open_repack, restore, row, type_listing,
  use_listing,
}

with test_tabs

fn lent_out() -> BrowserTab {
  setup = Setup { sticks: sticks([200, 100]) }
  tab = open_recorded(setup, ["40 Go/a", "40 Py/a"], "40 Go/a, 40 Py/a")
  tab.click("Mark A away")
  expect tab.texts(css(".waiting")) == ["Away. Nothing is waiting."]
  type_listing(tab, "45 Go/a, 20 Go/b, 40 Py/a, 30 Rust/a")
  tab.click("Use this listing")
  tab
}

test "an away stick's lists wait, and aren't counted or marked" {
  tab = lent_out()
  expect tab.texts(css(".waiting")) == ["Away. Waiting: 2 files (65 B) to copy."]
  expect lists_of(tab, "B") == ["Copy Rust/a: New"]
  expect tab.is_visible("Linux script") and tab.is_visible("Mark as copied")
  expect lists_of(tab, "A") == ["Copy Go/a: Changed", "Copy Go/b: New"]
  expect not ["Linux script", "Windows script", "Mark as copied"].any(it => tab.is_visible(it))
  expect tab.is_visible("Copy and delete 1") and tab.is_visible("Left out")
  expect tab.texts(css(".overview h2")) == ["Copy 1 (30 B), delete 0"]

  tab.click("Mark all as copied")
  expect tab.is_disabled("Mark all as copied")
  expect Project.from_backup(backup_of(tab))?.record.get(0) == files("40 Go/a")
  tab.click("Mark A back")
  expect lists_of(tab, "A") == ["Copy Go/a: Changed", "Copy Go/b: New"]
  expect lists_of(tab, "B") == [] and tab.count(css(".waiting")) == 0
}

test "a stick stays away through an edit, a reload and a backup, and Undo brings it back" {
  tab = lent_out()
  tab.click("Edit A")
  expect not tab.is_visible("It has been wiped since it was last copied")
  tab.type("Capacity", "300 B")
  tab.click("Save")
  tab.reload()
  backup = backup_of(tab)
  tab.click("Mark A back")
  restore(tab, backup)
  expect tab.is_visible("Mark A back")
  tab.click("Undo")
  expect tab.is_visible("Mark A away")
}

test "a stick isn't wiped if another tab has just marked it away" {
  (first, second) = (lent_out(), open_tab("/"))
  first.click("Edit B")
  first.click("It has been wiped since it was last copied")
  second.click("Mark B away")
  first.click("Save")
  expect first.is_visible("Mark B back")
  expect Project.from_backup(backup_of(first))?.record.get(1) == files("40 Py/a")
}

test "a repack ends when the last stick that isn't done goes away" {
  tab = open_repack()
  mark(tab, "A")
  tab.click("Mark B away")
  expect tab.attribute("Leave things in place", "aria-pressed") == "true"
  expect tab.texts(css(".waiting")) == ["Away. Waiting: 0 files (0 B) to copy, 1 to delete."]
}

test "a folder that's marked whole gathers at hand, or else waits" {
  setup = Setup { sticks: sticks([100, 100]) }
  tab = open_recorded(setup, ["50 Go/a", "20 Go/b"], "50 Go/a, 20 Go/b")
  tab.click("Mark A away")
  tab.click(row("Go"))
  tab.click("Keep it whole")
  expect lists_of(tab, "B") == ["Copy Go/a: Was on A"]
  expect lists_of(tab, "A") == ["Delete Go/a: Belongs on B"] and tab.is_visible("Copy and delete 1")

  tab.click("Edit B")
  tab.type("Capacity", "60 B")
  tab.click("Save")
  expect lists_of(tab, "B") == ["Delete Go/b: Belongs on A, which is away"]
  tab.click(each("Mark as copied", "Mark all as copied"))
  expect lists_of(tab, "A") == ["Copy Go/b: Was on B"] and tab.is_visible("Left out")
}

test "a file goes on waiting when another stick returns, until the listing is used again" {
  set_time_limit(120s)
  tab = open_recorded(Setup { sticks: sticks([80, 50, 50]) }, ["40 a, 40 b", "", ""], "40 a, 40 b")
  tab.click("Mark B away")
  tab.click("Mark C away")
  use_listing(tab, "60 a, 40 b")
  waiting: List<List<Text>> = [
    ["Delete b: Belongs on B, which is away", "Copy a: Changed"],
    ["Copy b: Was on A"],
    [],
  ]
  expect all_lists(tab) == waiting
  tab.click("Mark C back")
  expect all_lists(tab) == waiting
  expect tab.texts(css(".waiting")) == ["Away. Waiting: 1 file (40 B) to copy."]

  use_listing(tab, "60 a, 40 b")
  expect all_lists(tab) == [["Delete b: Belongs on C", "Copy a: Changed"], [], ["Copy b: Was on A"]]
  expect tab.texts(css(".waiting")) == ["Away. Nothing is waiting."]
}
