import test_tabs { BrowserTab, css, open_tab }
import ../project { Setup }
import ../rules/fixtures { sticks }
import ./visits { open_with, restore, table_cells, type_listing }

with test_tabs

const all_is_well = "Every chosen file has a stick."

fn through_backup(tab: BrowserTab) {
  tab.click("Backup")
  tab.click("Save a backup")
  tab.click("Backup")
  tab.click("Start over")
  tab.click("Forget it all")
  restore(tab, tab.downloads()[0].text())
}

fn expect_second_line(tab: BrowserTab) {
  tab.click("Left out 1")
  expect tab.is_visible("1 line of the listing can't be used.") and not tab.is_visible(all_is_well)
  expect table_cells(tab) == [
    "2",
    "1,250 MB Go/b.mp4",
    "It has a size whose comma or point is unclear. Write thousands without one, as in 1250 MB, or give just two decimals, as in 1.25 GB.",
  ]
}

test "a line that can't be used stays under Left out until the next listing" {
  set_time_limit(120s)
  listing = "600 MB Go/a.mp4, 1,250 MB Go/b.mp4, 1 MB x.pdf"
  tab = open_with(Setup { sticks: sticks([9_000_000_000]) }, "1 a")
  type_listing(tab, listing)
  tab.click("Use the other lines")
  expect_second_line(tab)
  tab.reload()
  expect_second_line(tab)
  tab.click("Copy and delete 2")
  tab.click("Mark all as copied")
  expect_second_line(tab)
  through_backup(tab)
  expect_second_line(tab)

  type_listing(tab, listing.replace("1,250", "1250"))
  tab.click("Use this listing")
  expect tab.is_visible("Left out") and tab.is_visible(all_is_well) and table_cells(tab) == []
  tab.click("Undo")
  expect_second_line(tab)
}

// There's a line with each of the faults, and more of them than the preview explains.
const mixed_lines: List<Text> = [
  "5 MB a",
  "<b>oops</b>",
  "",
  "99 TB b",
  "9 MB folder/",
  "01 Intro.mp4 700 MB",
  "2 ../secrets",
  "500 c",
  "5\t1767225600.5000000000\tback\\slash",
  "6 MB a",
  "1.250 GB d",
  "1 250 MB e",
  "700\tMB\tf",
  "12\ttotal",
]

// The start of an explanation is enough to tell which it is.
fn expect_every_fault(tab: BrowserTab) {
  tab.click("Left out 12")
  expect tab.is_visible("11 lines of the listing can't be used.")
  expect tab.texts(css(".unusable tbody :is(th, td)"))
      .chunks(3)
      .map(cells => "{cells[0]}|{cells[1].replace("\t", " ")}|{cells[2].first_bytes(17)}")
    == [
      "2|<b>oops</b>|It needs a size a",
      "4|99 TB b|It has a size tha",
      "5|9 MB folder/|It leaves 9 MB of",
      "6|01 Intro.mp4 700 MB|It starts with a ",
      "7|2 ../secrets|It has a path wit",
      "9|5 1767225600.5000000000 back\\slash|It has a name tha",
      "10|6 MB a|It repeats a path",
      "11|1.250 GB d|It has a size who",
      "12|1 250 MB e|It starts with tw",
      "13|700 MB f|It has a unit in ",
      "14|12 total|It looks like the",
    ]
  expect tab.is_visible("5 MB is on no stick.") and table_cells(tab).size == 11 * 3 + 3
}

test "every kind of unusable line is kept apart from the files, through every other change" {
  set_time_limit(180s)
  tab = open_with(Setup { sticks: sticks([1000]) }, "5 MB a, 500 c")

  // The files stay the same, so the lines are all that this changes.
  tab.click("Paste a listing")
  tab.paste("Listing", mixed_lines.join("\n"))
  tab.click("Use the other lines")
  expect_every_fault(tab)
  tab.click("Undo")
  expect tab.is_visible("Left out 1")
  tab.click("Redo")
  expect_every_fault(tab)

  for steps in [
    "Outline, Keep it whole, Keep it whole",
    "Edit A, Save",
    "Paste a listing, Cancel",
  ] {
    for step in steps.split_text(", ") { tab.click(step) }
    expect_every_fault(tab)
  }

  through_backup(tab)
  expect_every_fault(tab)
  expect_every_fault(open_tab("/"))
}
