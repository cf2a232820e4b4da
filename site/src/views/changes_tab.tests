import codec
import sha256
import test_tabs { BrowserTab, css }
import ../project { Setup }
import ../rules/fixtures { sticks }
import ./visits {
  all_lists, downloaded, left_out, lists_of, open_recorded, open_small, open_with, show_lists,
  small_library, table_cells, use_listing,
}

with test_tabs

fn next_month(listing: Str) -> BrowserTab {
  tab = open_small()
  tab.click("Copy and delete 5")
  tab.click("Mark all as copied")
  expect tab.is_visible("A can stay just as it is.") and tab.is_disabled("Mark all as copied")
  tab.reload()
  tab.click("Copy and delete")
  tab.click("Paste a listing")
  tab.type("Listing", listing.replace(", ", "\n"))
  tab.click("Use this listing")
  tab
}

test "the first lists copy everything, with the index on each stick" {
  tab = open_small()
  tab.click("Copy and delete 5")
  expect tab.texts(css(".overview h2")) == ["Copy 5 (130 B), delete 0"]
  tab.click("B Copy 2 (60 B), delete 0")
  tab.click("List")
  expect tab.downloads().map(file => file.text())
    == ["Copy\tgo/index.html\t10\tIndex, repeated\r\nCopy\tgo/spec.pdf\t50\tNew\r\n"]
}

test "next month's lists have only what changed" {
  tab = next_month("10 go/index.html, 40 go/tour/one, 7 go/tour/three, 50 go/spec.pdf")
  expect tab.texts(css(".sticks small")) == ["Copy 2 (47 B), delete 1", "Nothing to do"]
  expect table_cells(tab) == [
    "Delete", "go/tour/two", "25 B", "Gone from the library",
    "Copy", "go/tour/one", "40 B", "Changed",
    "Copy", "go/tour/three", "7 B", "New",
  ]
}

test "repacking trades copying for fewer cuts, for one round" {
  tab = next_month(small_library.replace("35 go/tour/one, ", ""))
  expect tab.texts(css(".overview h2")) == ["Copy 0 (0 B), delete 1"]
  tab.click("Repack for fewer cuts")
  expect tab.texts(css(".verdict")) == ["85 B on 1 stick · 0 folders cut"]
  expect table_cells(tab)[4..] == ["Copy", "go/spec.pdf", "50 B", "Was on B"]
  tab.click("B Copy 0 (0 B), delete 2")
  expect table_cells(tab)[4..] == ["Delete", "go/spec.pdf", "50 B", "Belongs on A"]
  tab.click("Mark all as copied")
  expect tab.attribute("Leave things in place", "aria-pressed") == "true"
}

test "a script is for the stick whose lists are showing" {
  tab = next_month(small_library.replace("spec.pdf", "spec2.pdf"))
  tab.click("B Copy 1 (50 B), delete 1")
  tab.click("Linux script")
  tab.click("Windows script")
  expect tab.downloads().map(file => file.name.cut('.').1 else "") == ["sh", "ps1"]
  for file in tab.downloads() {
    expect file.name.cut('.').0 == "update2-b-{codec.hex(sha256.sha256(file.body))[..12]}"
    expect file.text().lines().filter(line => line.contains(" 'go") or line.ends_with(" 'B'")) == [
      "need 'go/spec2.pdf'",
      "need 'go/tour/one'",
      "clue 'go/spec2.pdf'",
      "clue 'go/tour/one'",
      "ask_if_in_doubt 'B'",
      "drop 'go/spec.pdf'",
      "drop 'go/spec2.pdf'",
      "prune 'go'",
      "put 'go/spec2.pdf'",
    ]
  }
}

test "both scripts look for the stick's own file, and name it as it's written" {
  tab = next_month("{small_library}, 5 new")
  tab.click("Edit A")
  tab.type("Name", "Yoel's $(x)")
  tab.click("Save")
  tab.click("Linux script")
  tab.click("Windows script")
  checks = tab.downloads().map(
    file => file.text()
      .lines()
      .filter(line => line.cut(' ').0 is "own" | "ask_if_in_doubt")
      .join("; ")
  )
  expect checks == [
    `own 'go/tour/one'; ask_if_in_doubt 'Yoel'\''s $(x)'`,
    `own 'go/tour/one'; ask_if_in_doubt 'Yoel''s $(x)'`,
  ]
}

test "a stick that was wiped is filled again, and the other is left alone" {
  tab = next_month(small_library)
  tab.click("Edit B")
  tab.click("It has been wiped since it was last copied")
  tab.click("Save")
  expect tab.texts(css(".sticks small")) == ["Nothing to do", "Copy 2 (60 B), delete 0"]
}

test "there's a reminder to mark the lists as copied before pasting again" {
  tab = open_small()
  tab.click("Paste a listing")
  expect tab.count(css(".reminder")) == 1
  tab.click("Cancel")
  tab.click("Copy and delete 5")
  tab.click("Mark all as copied")
  tab.click("Paste a listing")
  expect tab.count(css(".reminder")) == 0
}

test "a deletion says whether the file was skipped or no longer fits" {
  tab = next_month(small_library.replace("35 go/tour/one", "350 go/tour/one"))
  tab.click("Outline")
  tab.click("two, 25 B: A")
  tab.click("Carry it on the sticks")
  tab.click("Copy and delete 3")
  expect table_cells(tab).chunks(4).map(cells => "{cells[1]}: {cells[3]}")
    == ["go/index.html: Belongs on B", "go/tour/one: Left out", "go/tour/two: Skipped"]
}

test "a repack that had nothing to do doesn't repack next month" {
  tab = next_month(small_library)
  tab.click("Repack for fewer cuts")
  expect tab.is_disabled("Mark all as copied")
  tab.click("Paste a listing")
  tab.type("Listing", small_library.replace("35 go/tour/one, ", "").replace(", ", "\n"))
  tab.click("Use this listing")
  expect tab.texts(css(".overview h2")) == ["Copy 0 (0 B), delete 1"]
}

test "a file whose date changes is copied, though its first listing had no dates" {
  tab = next_month(small_library.replace("35 go", "35\tMay\tgo"))
  expect tab.is_disabled("Mark all as copied")
  tab.click("Paste a listing")
  tab.paste("Listing", small_library.replace("35 go", "35\tJune\tgo").replace(", ", "\n"))
  expect tab.has_text(css("dialog"), "0 new, 1 changed, 0 gone")
  tab.click("Use this listing")
  expect table_cells(tab) == ["Copy", "go/tour/one", "35 B", "Changed"]
}

test "a repack that would cut more and copy more leaves the plan" {
  held: List<Text> = ["40 MB Rust/a, 40 MB Rust/b", "70 MB Go/a", "80 MB Py/a, 30 MB x"]
  setup = Setup { sticks: sticks([110_000_000, 70_000_000, 150_000_000]) }
  tab = open_recorded(setup, held, "{held.join(", ")}, 60 MB Go/new")
  show_lists(tab, "A")
  for choice in ["Leave things in place", "Repack for fewer cuts"] {
    tab.click(choice)
    expect tab.attribute(choice, "aria-pressed") == "true"
    expect tab.texts(css(".verdict")) == ["320 MB on 3 sticks · 1 folder cut"]
    expect tab.texts(css(".overview h2")) == ["Copy 2 (90 MB), delete 1"]
  }
}

test "a repack gives up a sliver to save cuts, but only if the library overflows anyway" {
  set_time_limit(120s)
  held: List<Text> = ["600 Go/a, 400 Py/a", "599 Py/b, 398 Go/b, 3 z"]
  overflows = each(true, false)
  listing = "{held.join(", ")}{if overflows { ", 300 big" } else { "" }}"
  tab = open_recorded(Setup { sticks: sticks([1000, 1000]) }, held, listing)
  expect_nothing_to_do(tab, if overflows { ["big"] } else { [] })
  show_lists(tab, "A")
  tab.click("Repack for fewer cuts")
  if overflows {
    expect tab.texts(css(".drive .contents")) == ["Go", "Py"]
    expect tab.texts(css(".verdict")) == ["2 kB on 2 sticks · 0 folders cut"]
    expect paths_left_out(tab) == ["big", "z"]
  } else {
    expect_nothing_to_do(tab, [])
  }
}

fn paths_left_out(tab: BrowserTab) -> List<Text> {
  left_out(tab).map(line => Text(line.cut(':').0))
}

fn expect_nothing_to_do(tab: BrowserTab, lacking: [Text]) {
  expect all_lists(tab, ["A", "B"]) == [[], []] and paths_left_out(tab) == lacking
  expect tab.texts(css(".verdict")) == ["2 kB on 2 sticks · 2 folders cut"]
}

test "a file that has become a folder is deleted, and the list says so" {
  tab = open_recorded(Setup { sticks: sticks([100]) }, ["10 guide, 5 x"], "10 guide, 5 x")
  use_listing(tab, "20 guide/a, 5 x")
  expect lists_of(tab, "A") == ["Delete guide: Replaced by a folder", "Copy guide/a: New"]
}

// test/update_script.sh runs these two scripts.
test "a script needs a skipped file for as long as that's listed" {
  set_time_limit(120s)
  var setup = Setup { sticks: sticks([1_000_000]) }
  setup.marks.set_chosen("Drafts", false)
  tab = open_with(setup, "10 Go/a.pdf, 4096 Drafts")
  expect downloaded(tab, "A", "Linux script").lines().has("need 'Drafts'")
  use_listing(tab, "10 Go/a.pdf")
  script = downloaded(tab, "A", "Linux script")
  expect script.lines().has("put 'Go/a.pdf'") and not script.contains("Drafts")
}
