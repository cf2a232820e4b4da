import test_tabs { BrowserTab, css, open_tab }
import ../project { Setup }
import ../rules/fixtures { sticks }
import ./visits { open_with, restore, table_cells, type_listing }

with test_tabs

const all_is_well = "Every chosen file has a stick."

fn through_backup(tab: BrowserTab) {
  tab.click("Backup")
  tab.click("Save a backup")
  tab.click("Backup")
  tab.click("Start over")
  tab.click("Forget it all")
  restore(tab, tab.downloads()[0].text())
}

fn expect_second_line(tab: BrowserTab) {
  tab.click("Left out 1")
  expect tab.is_visible("1 line of the listing can't be used.") and not tab.is_visible(all_is_well)
  expect table_cells(tab) == [
    "2",
    "1,250 MB Go/b.mp4",
    "It has a size whose comma or point is unclear. Write thousands without one, as in 1250 MB, or give just two decimals, as in 1.25 GB.",
  ]
}

test "a line that can't be used stays under Left out until the next listing" {
  set_time_limit(120s)
  listing = "600 MB Go/a.mp4, 1,250 MB Go/b.mp4, 1 MB x.pdf"
  tab = open_with(Setup { sticks: sticks([9_000_000_000]) }, "1 a")
  type_listing(tab, listing)
  tab.click("Use the other lines")
  expect_second_line(tab)
  tab.reload()
  expect_second_line(tab)
  tab.click("Copy and delete 2")
  tab.click("Mark all as copied")
  expect_second_line(tab)
  through_backup(tab)
  expect_second_line(tab)

  type_listing(tab, listing.replace("1,250", "1250"))
  tab.click("Use this listing")
  expect tab.is_visible("Left out") and tab.is_visible(all_is_well) and table_cells(tab) == []
  tab.click("Undo")
  expect_second_line(tab)
}
