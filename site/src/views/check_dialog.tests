import test_tabs { BrowserTab, css, open_tab }
import ../project { Setup }
import ../rules/fixtures { sticks }
import ../rules/stick { Stick }
import ./visits {
  backup_of, check, left_out, lists_of, open_recorded, open_with, preview_check, restore,
  show_lists, type_listing,
}

with test_tabs

fn dialog_cells(tab: BrowserTab) -> List<Text> { tab.texts(css("dialog tbody :is(th, td)")) }

fn whole_library() -> BrowserTab {
  library = "10\tMay\ta, 20\tMay\tb, 30\tMay\tc"
  open_recorded(Setup { sticks: sticks([100]) }, [library], library)
}

test "a check is previewed, and then the stick is mended around its stranger" {
  set_time_limit(120s)
  tab = whole_library()
  preview_check(tab, "A", "10\tJune\ta, 5 b, 25 fotos/x.jpg")
  expect tab.is_visible("Found 3 files, 40 B in all: 1 missing, 1 of a different size, 1 stranger.")
  expect dialog_cells(tab) == [
    "c", "30 B", "Missing",
    "b", "5 B", "Different size (expected 20 B)",
    "fotos/x.jpg", "25 B", "Stranger",
  ]
  tab.click("Use this check")
  tab.click("Undo")
  expect lists_of(tab, "A") == [] and tab.is_visible("40 B free")
  tab.click("Redo")
  tab.reload()
  expect lists_of(tab, "A") == ["Copy b: Changed", "Copy c: New"]
  expect tab.texts(css(".figures > *")) == ["85 B of 100 B", "15 B free"]
  expect tab.attribute(css(".gauge .theirs"), "style")?.contains("25%") == true

  tab.click(each("Mark as copied", "Mark all as copied"))
  backup = backup_of(tab)
  check(tab, "A", "10 a")
  restore(tab, backup)
  tab.click("1 stranger (25 B)")
  expect dialog_cells(tab) == ["fotos/x.jpg", "25 B", "Stranger"]
}

test "strangers crowd files out, and the page says when they fill a stick" {
  tab = whole_library()
  check(tab, "A", "10 a, 5 b, 45 fotos/x.jpg")
  expect left_out(tab) == ["c: It needs 30 B, and no stick has more than 25 B free."]
  expect tab.count(css(".filled")) == 0
  check(tab, "A", "10 a, 5 b, 120 fotos/x.jpg")
  expect left_out(tab) == ["a", "b", "c"].map(path => "{path}: Strangers fill A.")
  expect tab.texts(css(".filled")) == ["Strangers fill A, so it's given nothing."]
  expect tab.texts(css(".figures > *")) == ["120 B of 100 B", "0 B free"]
}

test "sticks that were filled by hand are taken as they are, until a file changes" {
  set_time_limit(120s)
  tab = open_with(Setup { sticks: sticks([100, 100]) }, "40\tMay\tGo/a, 40\tMay\tPy/a")
  check(tab, "A", "40\tJuly\tPy/a")
  check(tab, "B", "40\tJuly\tGo/a")
  expect lists_of(tab, "A") == [] and lists_of(tab, "B") == []
  type_listing(tab, "40\tJune\tGo/a, 40\tMay\tPy/a")
  tab.click("Use this listing")
  expect lists_of(tab, "B") == ["Copy Go/a: Changed"]
  check(tab, "B", "40\tJuly\tGo/a")
  expect lists_of(tab, "B") == ["Copy Go/a: Changed"]
}

test "what clashes with a stranger is left out, until there's another stick or a wipe" {
  set_time_limit(120s)
  stick = Stick { id: 0, name: "A", capacity: 1_000_000_000, format: :fat32 }
  tab = open_with(Setup { sticks: [stick] }, "5 x.pdf")
  found = "5 x.pdf, 1 Notas.txt, 1 fotos, 1 plan.txt"
  check(tab, "A", found)
  type_listing(tab, "5 x.pdf, 1 notas.txt, 1 fotos/a.jpg, 1 plan.txt")
  tab.click("Use this listing")
  for _ in 0..2 {
    expect left_out(tab) == [
      "notas.txt: On A, “notas.txt” would clash with the stranger “Notas.txt”.",
      "plan.txt: On A, “plan.txt” would clash with the stranger “plan.txt”.",
      "fotos/a.jpg: On A, “fotos” would clash with the stranger “fotos”.",
    ]
    check(tab, "A", found)
  }

  if each(false, true) {
    tab.click("Add a stick")
    tab.type("Capacity", "1")
  } else {
    tab.click("Edit A")
    tab.click("It has been wiped since it was last copied")
  }

  tab.click("Save")
  expect tab.is_visible("Every chosen file has a stick.")
}

test "tiny strangers take a block each, and a listing with an unusable line is refused" {
  set_time_limit(120s)
  stick = Stick { id: 0, name: "A", capacity: 10_000_000, format: :fat32, label: 32_000_000_000 }
  tab = open_with(Setup { sticks: [stick] }, "9 MB v.mp4")
  preview_check(tab, "A", "9 MB v.mp4, 1,250 MB z.avi")
  expect tab.is_disabled("Use this check") and tab.count(css(".problems li")) == 1
  tab.click("Cancel")
  expect tab.is_disabled("Undo")

  check(tab, "A", List.filled_by(50, n => "1 s{n}").join(", "))
  expect tab.is_visible("Left out") and tab.is_visible("50 strangers (836 kB)")
  check(tab, "A", List.filled_by(100, n => "1 s{n}").join(", "))
  expect tab.is_visible("Left out 1")
}

test "an empty file says that everything is missing, but an empty field says nothing" {
  tab = whole_library()
  tab.click("Check A")
  expect tab.is_disabled("Use this check")
  tab.add_file("stick-listing.txt", "text/plain", [])
  tab.drop_files(css(".drop-zone"), ["stick-listing.txt"])
  tab.click("Use this check")
  expect lists_of(tab, "A").size == 3
}

test "a listing of the wrong folder gets a warning, and its buttons stay in view" {
  tab = whole_library()
  tab.resize(1280, 800)
  preview_check(tab, "A", "10 docs/a, 20 docs/b, 30 docs/c")
  expect tab.has_text(css("dialog .alert"), "None of these is the library's")
  box = tab.bounding_box("Use this check")
  expect box.y + box.height <= 800.0
}

test "a stick can't be checked once another tab has marked it away" {
  (first, second) = (whole_library(), open_tab("/"))
  preview_check(first, "A", "10 a")
  second.click("Mark A away")
  expect first.count(css("dialog")) == 0 and first.is_disabled("Check A")
}

test "a script names a stranger only to spare it, before it changes anything" {
  tab = whole_library()
  check(tab, "A", "10 a, 5 b, 25 fotos/x.jpg, 1 C")
  show_lists(tab, "A")
  tab.click("Linux script")
  tab.click("Windows script")
  for file in tab.downloads() {
    steps =
      file.text().lines().filter(line => line.cut(' ').0 is "spare" | "drop" | "prune" | "put")
    expect steps == ["spare 'c' 'C'", "drop 'b'", "drop 'c'", "put 'b'", "put 'c'"]
  }
}

test "a copy in a stranger's folder of another case is a stranger at the next check" {
  set_time_limit(120s)
  stick = Stick { id: 0, name: "A", capacity: 1_000_000_000, format: :fat32 }
  tab = open_with(Setup { sticks: [stick] }, "5 Fotos/a.jpg")
  check(tab, "A", "5 fotos/mine.jpg")
  expect lists_of(tab, "A") == ["Copy Fotos/a.jpg: New"]
  tab.click("Mark all as copied")

  check(tab, "A", "5 fotos/mine.jpg, 5 fotos/a.jpg")
  expect left_out(tab)
    == ["Fotos/a.jpg: On A, “Fotos/a.jpg” would clash with the stranger “fotos/a.jpg”."]
  tab.click(css(".drive .link"))
  expect dialog_cells(tab).chunks(3).map(cells => cells[0]) == ["fotos/a.jpg", "fotos/mine.jpg"]
}
