import test_tabs { BrowserTab, css, open_tab }
import ./visits { open_small, row, table_cells, use_listing }

with test_tabs

test "each file that's left out is listed with its reason" {
  tab = open_small()
  tab.click("Edit B")
  tab.type("Capacity", "34 B")
  tab.click("Save")
  tab.click("Left out 2")
  expect tab.is_visible("225 B is on no stick.")
  expect table_cells(tab) == [
    "disc.iso",
    "200 B",
    "It needs 200 B, which is more than any stick holds.",
    "go/tour/two",
    "25 B",
    "It needs 35 B with index files, and no stick has more than 34 B free.",
  ]
}

test "a file that's skipped isn't left out" {
  tab = open_small()
  tab.click(row("disc.iso"))
  tab.click("Carry it on the sticks")
  tab.click("Left out")
  expect tab.is_visible("Every chosen file has a stick.")
  expect tab.texts(css(".verdict"))
    == ["120 B on 2 sticks · 1 folder cut · 10 B of repeated indexes"]
}

fn advice_in(tab: BrowserTab) -> Text { tab.texts(css(".stack:has(table) > p")).join("") }

test "skipping isn't suggested for a name, or for FAT32's limit" {
  tab = open_tab("/")
  use_listing(tab, "5 GB iso/debian.iso, 12 kB Man/File::Spec.html, 9 kB index.html")
  tab.click("Left out 2")
  expect table_cells(tab) == [
    "iso/debian.iso",
    "5 GB",
    "debian.iso is over FAT32's limit of 4 GiB. It needs a large stick in exFAT or NTFS.",
    "Man/File::Spec.html",
    "12 kB",
    `A stick can't store the name “File::Spec.html”. It has one of " * : < > ? |, or differs from another only by case.`,
  ]
  advice = advice_in(tab)
  expect advice.contains("renam") and advice.contains("another format")
  expect not advice.contains("skip") and not advice.contains("cut")
}

test "each remedy is suggested just when something is left out that it could help" {
  set_time_limit(120s)
  room: List<Text> = each([], ["16 GB huge.iso"], List.filled_by(5, n => "4 GB part-{n}.iso"))
  names: List<Text> = each([], ["1 kB what?.html"])
  over_limit: List<Text> = each([], ["9 GB disc.iso"])
  tab = open_tab("/")
  tab.click("Left out 1")
  use_listing(tab, (room + names + over_limit + ["1 kB index.html"]).join(", "))
  advice = advice_in(tab)
  expect advice.contains("skip a folder") == not room.is_empty()
  expect advice.contains("be cut") == not room.is_empty()
  expect advice.contains("renam") == not names.is_empty()
  expect advice.contains("another format") == not over_limit.is_empty()
}
