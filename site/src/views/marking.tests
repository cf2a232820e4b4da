// Marking one stick as copied.
import test_tabs { BrowserTab, css, open_tab }
import ../project { Project, Setup }
import ../rules/fixtures { sticks }
import ./visits {
  all_lists, backup_of, lists_of, mark, open_repack, open_with, rename, restore, show_lists,
  type_listing,
}

with test_tabs

test "marking a stick leaves the others' lists, after a reload or a backup too" {
  tab = open_with(Setup { sticks: sticks([80, 50, 70]) }, "60 x, 40 Py/b, 20 y")
  before = all_lists(tab)
  expect before.all(lines => lines.size == 1)
  mark(tab, "A")
  after: List<List<Text>> = [[], before[1], before[2]]
  expect all_lists(tab) == after

  tab.click("Undo")
  expect all_lists(tab) == before
  tab.click("Redo")
  tab.reload()
  expect all_lists(tab) == after

  backup = backup_of(tab)
  tab.click("Mark all as copied")
  restore(tab, backup)
  rename(tab, "A", "Red")
  expect all_lists(tab, ["Red", "B", "C"]) == after
}

test "a repack lasts until every stick is done, and a line keeps its reason until then" {
  tab = open_repack()
  mark(tab, "B")
  expect lists_of(tab, "A") == ["Copy go/b: Was on B"]
  expect tab.attribute("Repack for fewer cuts", "aria-pressed") == "true"
  mark(tab, "A")
  expect tab.attribute("Leave things in place", "aria-pressed") == "true"
  expect tab.is_disabled("Mark all as copied")
}

test "a new listing ends a repack that's half done, and starts from what was marked" {
  tab = open_repack()
  mark(tab, "B")
  type_listing(tab, "30 go/a, 20 go/b")
  tab.click("Use this listing")
  expect all_lists(tab, ["A", "B"]) == [["Copy go/b: New"], []]
  expect tab.attribute("Leave things in place", "aria-pressed") == "true"
}

test "the example's repack ends the same, whether its sticks are marked together or singly" {
  set_time_limit(120s)
  tab = open_tab("/")
  tab.click("See next month")
  tab.click("Repack for fewer cuts")
  tab.click("Mark all as copied")
  together = Project.from_backup(backup_of(tab))
  tab.click("Undo")

  var summaries = tab.texts(css(".sticks small"))
  for number, name in tab.texts(css(".sticks .place")) {
    if summaries[number] != "Nothing to do" { mark(tab, name) }
    summaries[number] = "Nothing to do"
    expect tab.texts(css(".sticks small")) == summaries
  }

  expect together is not none and Project.from_backup(backup_of(tab)) == together
}

test "two tabs each mark a stick, and the third stick's list stays" {
  first = open_with(Setup { sticks: sticks([80, 50, 70]) }, "60 x, 40 Py/b, 20 y")
  second = open_tab("/")
  third = lists_of(first, "C")
  show_lists(first, "A")
  show_lists(second, "B")
  first.click("Mark as copied")
  second.click("Mark as copied")
  expect all_lists(first) == [[], [], third]
}
