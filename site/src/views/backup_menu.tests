import test_tabs { BrowserTab, css }
import ./visits { all_lists, open_small, places, restore }

with test_tabs

test "a backup brings back the sticks, the marks and what was copied" {
  tab = open_small()
  tab.click("Copy and delete 5")
  tab.click("Mark all as copied")
  tab.click("Backup")
  tab.click("Save a backup")
  tab.click("Backup")
  tab.click("Start over")
  tab.click("Forget it all")
  expect tab.count(css(".drive")) == 0

  restore(tab, tab.downloads()[0].text())
  expect places(tab, "go/index.html") == ["A", "B"]
  tab.click("Copy and delete")
  expect tab.texts(css(".overview h2")) == ["Nothing to do"]
}

test "another kind of file changes nothing" {
  tab = open_small()
  restore(tab, `{}`)
  expect tab.has_text(css(".toasts"), "That isn't a backup from this page.")
  expect tab.is_disabled("Undo")
}

test "damage to what was saved is pointed out until a fresh start" {
  tab = open_small()
  tab.store_file("project/record", "junk".bytes)
  tab.reload()
  expect tab.has_text(css("main > .alert"), "can't be read")
  tab.click("Backup")
  tab.click("Start over")
  tab.click("Forget it all")
  expect tab.count(css("main > .alert")) == 0
}

// Opens a project from its saved parts, each of which has its name and its JSON.
fn open_saved(parts: [(Text, Text)], is_backup: Bool) -> BrowserTab {
  tab = open_small()
  fields = parts.map(((name, value)) => "\"{name}\":{value}")
  if is_backup {
    restore(tab, "\{{fields.join(",")}}")
  } else {
    for at, (name, _) in parts { tab.store_file("project/{name}", "\{{fields[at]}}".bytes) }
    tab.reload()
  }

  tab
}

// These are the parts of a project just as the first version of the page wrote them.
const first_parts: List<(Text, Text)> = [
  (
    "setup",
    `{"sticks":[{"id":2,"name":"Red","capacity":7000000000,"format":"fat32"}],"marks":{"skipped":["old"],"whole":["go"],"indexes":{"go":"index.*"}},"priority":"least_copying","is_example":false}`,
  ),
  ("listing", `{"go/a":{"size":5,"modified":""},"old":{"size":7,"modified":""}}`),
  ("record", `[[2,{"go/a":{"size":5,"modified":""}}]]`),
]

test "what the first version saved still opens, from a backup or from the browser" {
  tab = open_saved(first_parts, is_backup: each(false, true))
  expect tab.count(css("main > .alert")) == 0
  expect tab.texts(css(".drive :is(h2, b)")) == ["Red", "12.3 kB of 7 GB"]
  expect tab.is_visible("Mark Red away")
  expect tab.texts(css(".mark")) == ["whole", "indexed"]
  expect tab.texts(css(".branch.skipped .name")) == ["old"]
  tab.click("Copy and delete")
  expect not tab.is_checked("Leave a note on each stick")
  expect tab.texts(css(".overview h2")) == ["Nothing to do"]
}

// This was planned while A was away, with 25 bytes set aside for each note. B has been marked
// since, and A is back. A new plan would differ.
const half_done_parts: List<(Text, Text)> = [
  ("setup", half_done_setup(["A", "B", "C"], true)),
  ("listing", `{"a":{"size":30,"modified":""},"b":{"size":20,"modified":""}}`),
  (
    "record",
    `[[1,{"a":{"size":30,"modified":""},"WHERE.txt":{"size":11,"modified":"","note":"This is B\r\n"}}]]`,
  ),
  (
    "round",
    `{"basis":{"record":[],"priority":"least_copying","away":[0],"note_room":25},"setup":#,"is_marked":true}`.replace(
      "#",
      half_done_setup(["", "", ""], false),
    ),
  ),
]

fn half_done_setup(names: [Text], leaves_notes: Bool) -> Text {
  sticks = [(0, 100), (1, 70), (2, 50)].map(((id, capacity)) => {
    "\{\"id\":{id},\"name\":\"{names[id]}\",\"capacity\":{capacity},\"format\":\"exact\",\"is_away\":false}"
  })

  `{"sticks":[#1],"marks":{"skipped":[],"whole":[],"indexes":{}},"priority":"least_copying","is_example":false,"leaves_notes":#2,"note_room":25}`
    .replace("#1", sticks.join(","))
    .replace("#2", "{leaves_notes}")
}

test "a saved plan that's half done opens with the same lists" {
  tab = open_saved(half_done_parts, is_backup: each(false, true))
  expect all_lists(tab) == [[], [], ["Copy WHERE.txt: Note of where the rest is", "Copy b: New"]]
  expect tab.texts(css(".figures b")) == ["0 B of 100 B", "55 B of 70 B", "45 B of 50 B"]
}
