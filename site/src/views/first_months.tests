// README.md's example, step by step. Keep the two alike.
import test_tabs { BrowserTab, css, open_tab }
import ./visits { all_lists, left_out, use_listing }

with test_tabs

fn add_stick(tab: BrowserTab, name: Str, capacity: Str, label: Str) {
  tab.click("Add a stick")
  tab.type("Name", name)
  tab.type("Capacity", capacity)
  tab.type("Size on the label", label)
  expect tab.value("Format") == "fat32"
  tab.click("Save")
}

test "two sticks get a folder each, and next month each has one thing to do" {
  set_time_limit(120s)
  tab = open_tab("/")
  tab.click("Start my own")
  add_stick(tab, "Kingston", "3.8 GB", "4 GB")
  add_stick(tab, "SanDisk", "1.9 GB", "2 GB")
  (go, sql) = ("1.5 GB Go/1.mp4, 1.5 GB Go/2.mp4", "1.2 GB SQL/1.mp4")
  use_listing(tab, "{go}, {sql}, 300 MB SQL/book.pdf, 4.7 GB debian.iso")
  expect tab.texts(css(".drive .contents")) == ["Go", "SQL"]
  expect tab.texts(css(".verdict")) == ["4.5 GB on 2 sticks · 0 folders cut"]
  expect left_out(tab) == ["debian.iso: It needs 4.7 GB, which is more than any stick holds."]
  expect all_lists(tab, ["Kingston", "SanDisk"]) == [
    ["Copy Go/1.mp4: New", "Copy Go/2.mp4: New"],
    ["Copy SQL/1.mp4: New", "Copy SQL/book.pdf: New"],
  ]

  tab.click("Mark all as copied")
  use_listing(tab, "{go}, 500 MB Go/3.mp4, {sql}, 4.7 GB debian.iso")
  expect all_lists(tab, ["Kingston", "SanDisk"])
    == [["Copy Go/3.mp4: New"], ["Delete SQL/book.pdf: Gone from the library"]]
}
