import test_tabs { css, open_tab }
import ./visits { table_cells }

with test_tabs

test "the example's next month copies just its 11 new files and the one that changed" {
  tab = open_tab("/")
  tab.click("See next month")
  expect tab.texts(css(".overview h2")) == ["Copy 12 (1.49 GB), delete 12"]
}

test "someone who starts with a listing is told to add a stick" {
  tab = open_tab("/")
  tab.click("Start my own")
  tab.reload()
  tab.click("Show me how")
  tab.type("Listing", "5 a")
  tab.click("Use this listing")
  tab.click("Left out 1")
  expect table_cells(tab) == ["a", "5 B", "There are no sticks yet."]
  tab.click("Copy and delete")
  expect tab.is_visible("Add a stick to get its lists.")
}

test "after the example's next month, one's own listing has nothing to delete" {
  tab = open_tab("/")
  tab.click("See next month")
  tab.reload()
  tab.click("Paste a listing")
  tab.type("Listing", "5 a")
  tab.click("Use this listing")
  tab.click("Copy and delete 1")
  expect tab.texts(css(".overview h2")) == ["Copy 1 (5 B), delete 0"]
}
