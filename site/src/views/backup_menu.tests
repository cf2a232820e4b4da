import test_tabs { BrowserTab, css }
import ./visits { open_small, places }

with test_tabs

fn restore(tab: BrowserTab, text: Str) {
  tab.add_file("backup.json", "application/json", text.bytes)
  tab.click("Backup")
  tab.type(css("input[type=file]"), "backup.json")
}

test "a backup brings back the sticks, the marks and what was copied" {
  tab = open_small()
  tab.click("Copy and delete 5")
  tab.click("Mark all as copied")
  tab.click("Backup")
  tab.click("Save a backup")
  tab.click("Backup")
  tab.click("Start over")
  tab.click("Forget it all")
  expect tab.count(css(".drive")) == 0

  restore(tab, tab.downloads()[0].text())
  expect places(tab, "go/index.html") == ["A", "B"]
  tab.click("Copy and delete")
  expect tab.texts(css(".overview h2")) == ["Nothing to do"]
}

test "another kind of file changes nothing" {
  tab = open_small()
  restore(tab, `{}`)
  expect tab.has_text(css(".toasts"), "That isn't a backup from this page.")
  expect tab.is_disabled("Undo")
}

test "damage to what was saved is pointed out until a fresh start" {
  tab = open_small()
  tab.store_file("project/record", "junk".bytes)
  tab.reload()
  expect tab.has_text(css("main > .alert"), "can't be read")
  tab.click("Backup")
  tab.click("Start over")
  tab.click("Forget it all")
  expect tab.count(css("main > .alert")) == 0
}
