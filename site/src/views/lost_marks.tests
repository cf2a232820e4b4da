import test_tabs { BrowserTab, css, open_tab }
import ../project { Setup }
import ../rules/fixtures { sticks }
import ./visits { open_with, row, type_listing }

with test_tabs

const with_go = "600 MB Go/a.mp4, 600 MB Go/b.mp4, 1 MB x.pdf, 1 MB y.pdf"

fn previewed(tab: BrowserTab) -> List<Text> { tab.texts(css("dialog .lost-marks li span")) }

fn shown(tab: BrowserTab) -> List<Text> { tab.texts(css("main .lost-marks li span")) }

fn badges(tab: BrowserTab, path: Str) -> List<Text> {
  tab.texts(css(".branch[data-path='{path}'] .mark"))
}

test "a renamed folder's marks are shown until they're forgotten, or it returns" {
  set_time_limit(120s)
  var setup = Setup { sticks: sticks([2_000_000_000]) }
  setup.marks.set_whole("Go", true)
  setup.marks.set_index("Go", "index.*")
  setup.marks.set_chosen("y.pdf", false)
  both: List<Text> = ["whole mark on “Go”", "index mark on “Go”"]
  tab = open_with(setup, with_go)
  type_listing(tab, with_go.replace("Go/", "Golang/"))
  expect previewed(tab) == both and shown(tab) == []
  tab.click("Use this listing")
  expect shown(tab) == both and tab.count(css(".mark")) == 0
  tab.reload()
  for section in ["Copy and delete 3", "Left out", "Outline"] {
    tab.click(section)
    expect shown(tab) == both
  }

  tab.click("Forget the index mark on “Go”")
  expect shown(tab) == both[..1]
  tab.click("Undo")
  expect shown(tab) == both
  tab.click("Redo")

  type_listing(tab, with_go)
  expect previewed(tab) == []
  tab.click("Use this listing")
  expect tab.count(css(".lost-marks")) == 0
  expect badges(tab, "Go") == ["whole"]
  tab.click("Undo")
  expect shown(tab) == both[..1]
}

// What a marked path may be in the next listing, in the order that they're shown.
table Fate    | path: Str     | is_listed: Bool | is_folder: Bool {
  top         | ""            | true            | true
  other_case  | "DEEP"        | false           | false
  start       | "dee"         | false           | false
  high_folder | "deep"        | true            | true
  low_folder  | "deep/er"     | true            | true
  gone_inside | "deep/gone"   | false           | false
  moved       | "er"          | false           | false
  file        | "file"        | true            | false
  under_file  | "file/inside" | false           | false
}

test "whatever becomes of its path, each kind of mark is shown just if it's lost" {
  var setup = Setup {}, lost = List<Text>()
  for fate in Fate.all {
    setup.marks.set_whole(fate.path, true)
    setup.marks.set_index(fate.path, "index.*")
    setup.marks.set_chosen(fate.path, fate == :top)
    if not fate.is_folder {
      lost.extend(["whole mark on “{fate.path}”", "index mark on “{fate.path}”"])
    }

    if not fate.is_listed { lost.push("skip mark on “{fate.path}”") }
  }

  // Some of them are lost already, and that doesn't keep them out of the preview.
  tab = open_with(setup, "1 DEEP/x, 1 dee/x, 1 deep/gone/x, 1 file/inside/x")
  type_listing(tab, "1 deep/er/x, 1 file")
  expect previewed(tab) == lost
  tab.click("Use this listing")
  expect shown(tab) == lost
  expect badges(tab, "deep") == ["whole", "indexed"]
  expect tab.is_visible(row("file")) and badges(tab, "file") == []

  // Forgetting one leaves the other kinds on that path, and that kind on the other paths.
  for mark in ["whole mark on “DEEP”", "index mark on “dee”", "skip mark on “er”"] {
    tab.click("Forget the {mark}")
    lost.retain(other => other != mark)
    expect shown(tab) == lost
  }
}

test "the example's marks go silently" {
  tab = open_tab("/")
  type_listing(tab, "1 a")
  expect tab.is_visible("Found 1 file, 1 B in all.") and previewed(tab) == []
  tab.click("Use this listing")
  expect tab.count(css(".lost-marks")) == 0
}
