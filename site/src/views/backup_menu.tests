import test_tabs { css }
import ./visits { open_small, places, restore }

with test_tabs

test "a backup brings back the sticks, the marks and what was copied" {
  tab = open_small()
  tab.click("Copy and delete 5")
  tab.click("Mark all as copied")
  tab.click("Backup")
  tab.click("Save a backup")
  tab.click("Backup")
  tab.click("Start over")
  tab.click("Forget it all")
  expect tab.count(css(".drive")) == 0

  restore(tab, tab.downloads()[0].text())
  expect places(tab, "go/index.html") == ["A", "B"]
  tab.click("Copy and delete")
  expect tab.texts(css(".overview h2")) == ["Nothing to do"]
}

test "another kind of file changes nothing" {
  tab = open_small()
  restore(tab, `{}`)
  expect tab.has_text(css(".toasts"), "That isn't a backup from this page.")
  expect tab.is_disabled("Undo")
}

test "damage to what was saved is pointed out until a fresh start" {
  tab = open_small()
  tab.store_file("project/record", "junk".bytes)
  tab.reload()
  expect tab.has_text(css("main > .alert"), "can't be read")
  tab.click("Backup")
  tab.click("Start over")
  tab.click("Forget it all")
  expect tab.count(css("main > .alert")) == 0
}

// These are the parts of a project just as the first version of the page wrote them.
const first_parts: List<(Text, Text)> = [
  (
    "setup",
    `{"sticks":[{"id":2,"name":"Red","capacity":7000000000,"format":"fat32"}],"marks":{"skipped":["old"],"whole":["go"],"indexes":{"go":"index.*"}},"priority":"least_copying","is_example":false}`,
  ),
  ("listing", `{"go/a":{"size":5,"modified":""},"old":{"size":7,"modified":""}}`),
  ("record", `[[2,{"go/a":{"size":5,"modified":""}}]]`),
]

test "what the first version saved still opens, from a backup or from the browser" {
  tab = open_small()
  fields = first_parts.map(((name, value)) => "\"{name}\":{value}")
  if each(false, true) {
    restore(tab, "\{{fields.join(",")}}")
  } else {
    for at, (name, _) in first_parts { tab.store_file("project/{name}", "\{{fields[at]}}".bytes) }
    tab.reload()
  }

  expect tab.count(css("main > .alert")) == 0
  expect tab.texts(css(".drive :is(h2, b)")) == ["Red", "12.3 kB of 7 GB"]
  expect tab.is_visible("Mark Red away")
  expect tab.texts(css(".mark")) == ["whole", "indexed"]
  expect tab.texts(css(".branch.skipped .name")) == ["old"]
  tab.click("Copy and delete")
  expect not tab.is_checked("Leave a note on each stick")
  expect tab.texts(css(".overview h2")) == ["Nothing to do"]
}
