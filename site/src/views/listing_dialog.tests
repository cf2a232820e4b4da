import test_tabs { css, open_tab }
import ./visits { open_small, places }

with test_tabs

test "a pasted listing replaces the example, after its bad lines are pointed out" {
  tab = open_tab("/")
  tab.click("Paste a listing")
  expect tab.is_disabled("Use this listing")
  tab.type("Listing", "2 GB go/tour.mp4\noops\n500 MB notes.pdf")
  expect tab.is_visible("Found 2 files, 2.5 GB in all.")
  expect tab.texts(css(".problems li")) == ["Line 2 needs a size and a path."]
  tab.click("Use the other lines")
  expect tab.has_text(css(".toasts"), "The sticks are still the example's.")
  tab.reload()
  expect tab.texts(css(".branch .name")) == ["Library", "go", "notes.pdf"]
  expect tab.count(css(".mark")) == 0
}

test "a line whose size is refused is explained, and gives no file" {
  unclear = "has a size whose comma or point is unclear. Write thousands without one, as in 1250 MB, or give just two decimals, as in 1.25 GB."
  tab = open_tab("/")
  tab.click("Paste a listing")
  tab.type("Listing", "3,412 KB Libros/sql.pdf\n1.250 GB\ta.iso\nb.iso 1,250 MB\n99 TB c.iso")
  expect tab.texts(css(".problems li")) == [
    "Line 1 {unclear}",
    "Line 2 {unclear}",
    "Line 3 {unclear}",
    "Line 4 has a size that's over 10 TB, or isn't a whole number of bytes.",
  ]
  expect not tab.has_text(css("dialog"), "Found")
  expect tab.is_disabled("Use the other lines")

  tab.type("Listing", "1,250 MB Cursos/go.mp4\n300 MB Cursos/c.mp4")
  expect tab.is_visible("Found 1 file, 300 MB in all.")
  expect tab.texts(css(".problems li")) == ["Line 1 {unclear}"]
  tab.click("Use the other lines")
  expect tab.texts(css(".branch .name")) == ["Library", "Cursos"]
}

test "a line that could have either of two sizes asks for a tab" {
  tab = open_tab("/")
  tab.click("Paste a listing")
  tab.type(
    "Listing",
    "01 Intro.mp4 700 MB\n700 MB 02 Tipos.mp4\n03 Fin.mp4\t650 MB\nnotas.pdf 2 MB",
  )
  expect tab.is_visible("Found 3 files, 1.35 GB in all.")
  expect tab.texts(css(".problems li")) == [
    "Line 1 starts with a number and ends with a size, so either could be its size. A tab between the size and the path settles it.",
  ]
}

test "the Tab key types the tab that settles a line" {
  tab = open_tab("/")
  tab.click("Paste a listing")
  tab.type("Listing", "01 Intro.mp4 700 MB")
  for _ in 0.."700 MB".size { tab.press_in("Listing", "left") }
  tab.press("backspace")
  tab.press("tab")
  expect tab.value("Listing") == "01 Intro.mp4\t700 MB"
  expect tab.is_visible("Found 1 file, 700 MB in all.")
}

test "a folder that's larger than its contents is named, with what's unaccounted for" {
  advice = "To list every file, use one of the commands above."
  tab = open_tab("/")
  tab.click("Paste a listing")
  tab.type("Listing", "89 MB\t./a.pdf\n100 MB\t.")
  expect tab.texts(css(".problems li"))
    == ["Line 2 leaves 11 MB of the library's own folder unaccounted for. {advice}"]
  tab.type("Listing", "200M\t./Manuales/Go\n5.0G\t./Manuales\n5.0G\t.")
  expect tab.texts(css(".problems li"))
    == ["Line 2 leaves 5.16 GB of “Manuales” unaccounted for. {advice}"]
  expect tab.is_visible("Found 1 file, 210 MB in all.")
  tab.click("Use the other lines")
  expect tab.texts(css(".branch .name")) == ["Library", "Manuales"]
}

test "a new listing is compared with the last, and Cancel leaves that alone" {
  tab = open_small()
  tab.click("Paste a listing")
  tab.type("Listing", "10 go/index.html\n51 go/spec.pdf\n1 a\n1 b")
  expect tab.is_visible(
    "Found 4 files, 63 B in all. Since the last listing: 2 new, 1 changed, 3 gone."
  )
  tab.type("Listing", "10 docs/go/index.html")
  expect tab.has_text(css("dialog"), "check that it was made in the same folder")
  tab.click("Cancel")
  expect places(tab, "go") == ["A", "B"]
}

test "a dropped file is read if it's text" {
  tab = open_small()
  tab.click("two, 25 B: A")
  tab.click("Paste a listing")
  tab.add_file("old.txt", "text/plain", ['1', ' ', 0xa4])
  tab.drop_files(css(".drop-zone"), ["old.txt"])
  expect tab.has_text(css("dialog .alert.danger"), "isn't UTF-8 or UTF-16")

  tab.add_file("listing.txt", "text/plain", ['7', 0, ' ', 0, 0xf1, 0])
  tab.drop_files(css(".drop-zone"), ["listing.txt"])
  tab.click("Use this listing")
  expect tab.texts(css(".branch .name")) == ["Library", "ñ"]
  expect tab.texts(css(".inspector h2")) == ["Library"]
}

test "a huge paste is planned without being drawn in the field" {
  set_time_limit(120s)
  tab = open_tab("/")
  tab.click("Paste a listing")
  tab.paste("Listing", List.filled_by(20_000, n => "1 MB manual-{n % 40}/page-{n}.html").join("\n"))
  expect tab.count(css("textarea")) == 0
  expect tab.is_visible("Found 20,000 files, 20 GB in all.")
  tab.click("Use this listing")

  // The three larger sticks are each left with over 2 GB, which is more than the fourth holds.
  expect tab.texts(css(".verdict")) == ["20 GB on 3 sticks · 0 folders cut"]
}

test "a listing is typed and used with the keyboard alone" {
  tab = open_small()
  tab.press_in("Paste a listing", "enter")
  tab.type("Listing", "5 mine")
  tab.press("escape")
  expect tab.count(css("dialog")) == 1
  for _ in 0..3 { tab.press("tab") }
  expect tab.is_focused("Use this listing")
  tab.press("enter")
  expect tab.texts(css(".branch .name")) == ["Library", "mine"]
}

test "outside the field, Escape closes the dialog" {
  tab = open_small()
  tab.click("Paste a listing")
  for key in ["escape", "tab", "escape"] { tab.press(key) }
  expect tab.count(css("dialog")) == 0
}

test "the dialog's buttons stay in view, however many warnings there are" {
  (width, height) = each((1280, 800), (360, 640))
  tab = open_small()
  tab.resize(width, height)
  tab.click("Paste a listing")
  tab.type("Listing", "5 mine{"\noops".repeat(6)}")
  expect tab.count(css("dialog .alert")) == 3
  for button in ["Cancel", "Use the other lines"] {
    box = tab.bounding_box(button)
    expect box.y >= 0.0 and box.y + box.height <= F64(height)
  }
}
