// What the page tests share.
import json
import test_tabs { BrowserTab, css, open_tab }
import ../project { Project, Setup }
import ../rules/fixtures { files, recorded, sticks }
import ../state { Part }

pub const small_library =
  "10 go/index.html, 35 go/tour/one, 25 go/tour/two, 50 go/spec.pdf, 200 disc.iso"

// With go's index on both sticks, the tour fits only on A, which leaves B for the spec.
pub fn open_small() -> BrowserTab {
  var setup = Setup { sticks: sticks([100, 60]) }
  setup.marks.set_index("go", "index.*")
  open_with(setup, small_library)
}

pub fn open_with(setup: Setup, listing: Str) -> BrowserTab {
  tab = open_tab("/")
  tab.store_file("project/setup", json.encode(Part.setup(setup)).bytes)
  tab.store_file("project/listing", json.encode(Part.listing(Frozen.of(files(listing)))).bytes)
  tab.reload()
  tab
}

// Opens a project in which each stick is recorded with the files that `held` has for it.
pub fn open_recorded(setup: Setup, held: [Text], listing: Str) -> BrowserTab {
  tab = open_with(setup, listing)
  tab.store_file("project/record", json.encode(Part.record(Frozen.of(recorded(held)))).bytes)
  tab.reload()
  tab
}

// The repack is to move go/b from B to A.
pub fn open_repack() -> BrowserTab {
  setup = Setup { sticks: sticks([100, 60]), priority: :fewest_cuts }
  open_recorded(setup, ["30 go/a", "20 go/b"], "30 go/a, 20 go/b")
}

pub fn show_lists(tab: BrowserTab, stick: Str) {
  tab.click(css("#sections [role=tab]:nth-child(2)"))
  tab.click(css(".sticks .place", text: stick))
}

// Gives a stick's lists, as in "Copy go/a: New".
pub fn lists_of(tab: BrowserTab, stick: Str) -> List<Text> {
  show_lists(tab, stick)
  table_cells(tab).chunks(4).map(cells => "{cells[0]} {cells[1]}: {cells[3]}")
}

pub fn all_lists(tab: BrowserTab, names: [Text] = ["A", "B", "C"]) -> List<List<Text>> {
  names.map(name => lists_of(tab, name))
}

// Gives the files that are left out, as in "a: There are no sticks yet."
pub fn left_out(tab: BrowserTab) -> List<Text> {
  tab.click(css("#sections [role=tab]:nth-child(3)"))
  table_cells(tab).chunks(3).map(cells => "{cells[0]}: {cells[2]}")
}

pub fn mark(tab: BrowserTab, stick: Str) {
  show_lists(tab, stick)
  tab.click("Mark as copied")
}

pub fn preview_check(tab: BrowserTab, stick: Str, listing: Str) {
  tab.click("Check {stick}")
  tab.paste("Listing", listing.replace(", ", "\n"))
}

pub fn check(tab: BrowserTab, stick: Str, listing: Str) {
  preview_check(tab, stick, listing)
  tab.click("Use this check")
}

pub fn rename(tab: BrowserTab, stick: Str, name: Str) {
  tab.click("Edit {stick}")
  tab.type("Name", name)
  tab.click("Save")
}

pub fn toggle_notes(tab: BrowserTab) {
  tab.click(css("#sections [role=tab]:nth-child(2)"))
  tab.click("Leave a note on each stick")
}

// Presses one of the buttons under a stick's lists, and gives the text of the file that it saves.
pub fn downloaded(tab: BrowserTab, stick: Str, button: Str) -> Text {
  show_lists(tab, stick)
  tab.click(button)
  tab.downloads().last()?.text() else panic("nothing was saved")
}

pub fn backup_of(tab: BrowserTab) -> Text {
  tab.click("Backup")
  tab.click("Save a backup")
  tab.downloads().last()?.text() else panic("nothing was saved")
}

pub fn row(path: Str) -> Text { css(".branch[data-path='{path}']") }

pub fn places(tab: BrowserTab, path: Str) -> List<Text> {
  tab.texts(css(".branch[data-path='{path}'] .place"))
}

pub fn table_cells(tab: BrowserTab) -> List<Text> { tab.texts(css("tbody :is(th, td)")) }

pub fn type_listing(tab: BrowserTab, listing: Str) {
  tab.click("Paste a listing")
  tab.type("Listing", listing.replace(", ", "\n"))
}

pub fn use_listing(tab: BrowserTab, listing: Str) {
  tab.click("Paste a listing")
  tab.paste("Listing", listing.replace(", ", "\n"))
  tab.click("Use this listing")
}

pub fn restore(tab: BrowserTab, text: Str) {
  tab.add_file("backup.json", "application/json", text.bytes)
  tab.click("Backup")
  tab.type(css("input[type=file]"), "backup.json")
}
