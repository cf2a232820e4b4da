import test_tabs { css }
import ./visits { open_small, places, row }

with test_tabs

test "the sticks and the outline show the plan" {
  tab = open_small()
  expect tab.texts(css(".figures b")) == ["70 B of 100 B", "60 B of 60 B"]
  expect tab.texts(css(".figures span")) == ["30 B free", "0 B free"]
  expect tab.texts(css(".drive .contents")) == ["tour", "spec.pdf"]
  expect tab.attribute(css(".color-0 .gauge span"), "style") == "width: 70%;"

  tab.click(row("go"))
  expect tab.texts(css(".branch .name"))
    == ["Library", "go", "tour", "index.html", "spec.pdf", "disc.iso"]
  expect tab.texts(css(".branch .size")) == ["320 B", "120 B", "60 B", "10 B", "50 B", "200 B"]
  expect places(tab, "") == ["A", "B", "Left out"]
  expect places(tab, "go/tour") == ["A"]
  expect places(tab, "go/index.html") == ["A", "B"]
  expect tab.texts(css(".branch.together.color-1 .name")) == ["spec.pdf"]
  expect tab.is_visible("4 files chosen · 120 B")
  expect tab.texts(css(".shares li")) == ["A 70 B", "B 60 B"]
}

test "a folder that's kept whole and fits nowhere is left out, and not split" {
  tab = open_small()
  tab.click(row("go"))
  tab.click("Keep it whole")
  expect places(tab, "go") == ["Left out"]
  tab.click(row("go/spec.pdf"))
  expect tab.is_visible("“go” is kept whole and needs 120 B, which is more than any stick holds.")
  tab.click("Undo")
  expect places(tab, "go") == ["A", "B"]
}

test "an index is renamed, and switched off" {
  tab = open_small()
  tab.click(row("go"))
  expect tab.is_visible("Matches index.html (10 B).")
  tab.type("Index names", "*.PDF")
  tab.click(row("go/tour"))
  expect not tab.is_checked("Send its index with every piece")

  tab.click(row("go"))
  expect tab.is_visible("Matches spec.pdf (50 B).")
  tab.click("Send its index with every piece")
  expect places(tab, "go/index.html").size == 1
}

test "skipping a folder frees its room" {
  tab = open_small()
  tab.click(row("go"))
  tab.click(row("go/tour"))
  tab.click("Carry it on the sticks")
  expect places(tab, "go/tour") == []
  expect tab.texts(css(".figures b")) == ["60 B of 100 B", "0 B of 60 B"]
  tab.click(row("go/tour/one"))
  expect tab.is_visible("This is inside a folder that's skipped.")
}

test "the map is drawn to scale, and a click on it selects a branch" {
  tab = open_small()
  whole = tab.bounding_box("Library, 320 B: A, B, Left out")
  disc = tab.bounding_box("disc.iso, 200 B: Left out")
  expect (disc.width / whole.width * 320.0).round() == 200.0
  expect ((disc.x - whole.x) / whole.width * 320.0).round() == 120.0

  tab.click("two, 25 B: A")
  expect tab.texts(css(".inspector h2")) == ["two"]
  expect tab.count(css(".tile.selected .color-0")) == 1
  expect places(tab, "go/tour/two") == ["A"]
}

test "a cut folder's stripe is divided as its bytes are" {
  tab = open_small()
  on_a = tab.bounding_box(css(".tile[aria-label^='go,'] .color-0")).width
  on_b = tab.bounding_box(css(".tile[aria-label^='go,'] .color-1")).width
  expect (on_a / (on_a + on_b) * 130.0).round() == 70.0
}
