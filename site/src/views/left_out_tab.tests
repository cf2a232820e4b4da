import test_tabs { css }
import ./visits { open_small, row, table_cells }

with test_tabs

test "each file that's left out is listed with its reason" {
  tab = open_small()
  tab.click("Edit B")
  tab.type("Capacity", "34 B")
  tab.click("Save")
  tab.click("Left out 2")
  expect tab.is_visible("225 B is on no stick.")
  expect table_cells(tab) == [
    "disc.iso",
    "200 B",
    "It needs 200 B, which is more than any stick holds.",
    "go/tour/two",
    "25 B",
    "It needs 35 B with index files, and no stick has more than 34 B free.",
  ]
}

test "a file that's skipped isn't left out" {
  tab = open_small()
  tab.click(row("disc.iso"))
  tab.click("Carry it on the sticks")
  tab.click("Left out")
  expect tab.is_visible("Every chosen file has a stick.")
  expect tab.texts(css(".verdict"))
    == ["120 B on 2 sticks · 1 folder cut · 10 B of repeated indexes"]
}
