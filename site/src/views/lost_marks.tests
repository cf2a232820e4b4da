import test_tabs { BrowserTab, css, open_tab }
import ../project { Setup }
import ../rules/fixtures { sticks }
import ./visits { open_with, row, type_listing }

with test_tabs

const with_go = "600 MB Go/a.mp4, 600 MB Go/b.mp4, 1 MB x.pdf, 1 MB y.pdf"

fn previewed(tab: BrowserTab) -> List<Text> { tab.texts(css("dialog .lost-marks li span")) }

fn shown(tab: BrowserTab) -> List<Text> { tab.texts(css("main .lost-marks li span")) }

test "a renamed folder's marks are shown until they're forgotten, or it returns" {
  set_time_limit(120s)
  var setup = Setup { sticks: sticks([2_000_000_000]) }
  setup.marks.set_whole("Go", true)
  setup.marks.set_index("Go", "index.*")
  setup.marks.set_chosen("y.pdf", false)
  both: List<Text> = ["whole mark on “Go”", "index mark on “Go”"]
  tab = open_with(setup, with_go)
  type_listing(tab, with_go.replace("Go/", "Golang/"))
  expect previewed(tab) == both and shown(tab) == []
  tab.click("Use this listing")
  expect shown(tab) == both and tab.count(css(".mark")) == 0
  tab.reload()
  for section in ["Copy and delete 3", "Left out", "Outline"] {
    tab.click(section)
    expect shown(tab) == both
  }

  tab.click("Forget the index mark on “Go”")
  expect shown(tab) == both[..1]
  tab.click("Undo")
  expect shown(tab) == both
  tab.click("Redo")

  type_listing(tab, with_go)
  expect previewed(tab) == []
  tab.click("Use this listing")
  expect tab.count(css(".lost-marks")) == 0
  expect tab.texts(css("{row("Go")} .mark")) == ["whole"]
  tab.click("Undo")
  expect shown(tab) == both[..1]
}
