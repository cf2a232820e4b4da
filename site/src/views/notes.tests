// The note on each stick.
import codec
import test_tabs { BrowserTab, css, open_tab }
import ../project { Setup }
import ../rules/fixtures { sticks }
import ./visits {
  all_lists, backup_of, check, downloaded, left_out, lists_of, mark, open_recorded, open_repack,
  open_with, preview_check, rename, restore, row, show_lists, toggle_notes, use_listing,
}

with test_tabs

const box = "Leave a note on each stick"
const copy_note = "Copy WHERE.txt: Note of where the rest is"
const delete_note = "Delete WHERE.txt: Old note"

const on_a = "1000\tMay\tGo/a, 1000\tMay\tPy/Basics/a, 1000\tMay\ttop.txt"
const on_b = "1000\tMay\tPy/Web/Flask/a"
const library = "{on_a}, {on_b}"
const usual_lines = "Go: A\r\nPy: A, B\r\nPy/Basics: A\r\nPy/Web: B\r\n"

fn open_three(capacities: [Int] = [1_000_000; 3]) -> BrowserTab {
  open_recorded(Setup { sticks: sticks(capacities) }, [on_a, on_b, ""], library)
}

fn note_of(tab: BrowserTab, stick: Str) -> Text { downloaded(tab, stick, "Download the note") }

// What a script does to the stick.
fn steps_of(script: Str) -> List<Text> {
  script.lines()
    .filter(line => line.cut(' ').0 is "drop" | "prune" | "put" | "note")
    .map(line => Text(line))
}

fn skip(tab: BrowserTab, path: Str) {
  tab.click("Outline")
  tab.click(row(path))
  tab.click("Carry it on the sticks")
}

test "the box gives each stick that has anything its note, and is saved" {
  set_time_limit(120s)
  tab = open_three()
  expect all_lists(tab) == [[], [], []] and not tab.is_checked(box)
  toggle_notes(tab)
  expect all_lists(tab) == [[copy_note], [copy_note], []]
  expect not tab.is_visible("Download the note")
  expect note_of(tab, "A") == "This is A\r\n{usual_lines}"
  expect note_of(tab, "B") == "This is B\r\n{usual_lines}"
  expect tab.downloads().map(file => file.name) == ["WHERE.txt", "WHERE.txt"]
  expect tab.texts(css(".overview h2")) == ["Copy 2 (106 B), delete 0"]
  expect tab.texts(css(".figures b")) == ["3.05 kB of 1 MB", "1.05 kB of 1 MB", "0 B of 1 MB"]

  tab.reload()
  expect tab.count(row("top.txt")) == 1 and tab.count(row("WHERE.txt")) == 0
  backup = backup_of(tab)
  toggle_notes(tab)
  expect not tab.is_checked(box)
  restore(tab, backup)
  expect tab.is_checked(box)
}

test "a note says what's left out, and has no line for what's skipped" {
  set_time_limit(120s)
  tab = open_three()
  toggle_notes(tab)
  use_listing(tab, "{library}, 5 MB Iso/big, 5 MB Py/Web/big")
  python = "Py: A, B, left out\r\nPy/Basics: A\r\nPy/Web: B, left out\r\n"
  for stick in ["A", "B"] {
    expect note_of(tab, stick) == "This is {stick}\r\nGo: A\r\nIso: left out\r\n{python}"
  }

  skip(tab, "Iso")
  expect note_of(tab, "A") == "This is A\r\nGo: A\r\n{python}"
}

test "a check recognizes the note, and a new date doesn't change it" {
  set_time_limit(120s)
  tab = open_three()
  toggle_notes(tab)
  mark(tab, "B")
  if each(true, false) { mark(tab, "A") }
  preview_check(tab, "A", "{on_a}, 53\tMay\tWHERE.txt".replace("May", "1767225600.5000000000"))
  expect tab.has_text(css("dialog"), "0 missing, 0 of a different size, 0 strangers.")
  tab.click("Use this check")
  expect all_lists(tab) == [[], [], []]
  use_listing(tab, library.replace("May\tGo/a", "June\tGo/a"))
  expect all_lists(tab) == [["Copy Go/a: Changed"], [], []]
}

test "a new name changes the notes, and both scripts carry the bytes that are downloaded" {
  set_time_limit(120s)
  tab = open_three()
  toggle_notes(tab)
  tab.click("Mark all as copied")
  rename(tab, "B", "Z")
  expect all_lists(tab, ["A", "Z", "C"]) == [[copy_note], [copy_note], []]
  rename(tab, "Z", "Iñigo's $1")
  note = note_of(tab, "A")
  expect note == "This is A\r\n{usual_lines.replace("B\r", "Iñigo's $1\r")}"
  expect tab.downloads()[0].body == note.bytes
  for button in ["Linux script", "Windows script"] {
    expect steps_of(downloaded(tab, "A", button))
      == ["drop 'WHERE.txt'", "note 'WHERE.txt' '{codec.base64(note)}'"]
  }
}

test "an away stick's note waits" {
  set_time_limit(120s)
  tab = open_three()
  tab.click("Mark B away")
  toggle_notes(tab)
  expect note_of(tab, "A") == "This is A\r\n{usual_lines}" and tab.is_visible("Copy and delete 1")
  tab.click("Mark all as copied")
  expect all_lists(tab) == [[], [copy_note], []]
  expect tab.texts(css(".waiting")) == ["Away. Waiting: 1 file (53 B) to copy."]
}

test "unticking the box deletes the notes, and Undo takes that back" {
  set_time_limit(120s)
  tab = open_three()
  toggle_notes(tab)
  tab.click("Mark all as copied")
  toggle_notes(tab)
  expect all_lists(tab) == [[delete_note], [delete_note], []]
  expect steps_of(downloaded(tab, "A", "Linux script")) == ["drop 'WHERE.txt'"]
  tab.click("Undo")
  expect tab.is_checked(box) and all_lists(tab) == [[], [], []]
}

test "a stick that's given nothing loses its note" {
  set_time_limit(120s)
  tab = open_three()
  toggle_notes(tab)
  tab.click("Mark all as copied")
  skip(tab, "Py/Web")
  expect all_lists(tab) == [[copy_note], ["Delete Py/Web/Flask/a: Skipped", delete_note], []]
  expect note_of(tab, "A") == "This is A\r\nGo: A\r\nPy: A\r\nPy/Basics: A\r\n"
}

test "a note that doesn't fit moves a file, and then there's nothing more to do" {
  set_time_limit(120s)
  tab = open_three([3052, 1_000_000, 0])
  toggle_notes(tab)
  expect all_lists(tab)
    == [["Delete top.txt: Belongs on B", copy_note], [copy_note, "Copy top.txt: Was on A"], []]
  if each(false, true) {
    tab.click("Mark all as copied")
  } else {
    mark(tab, "A")
    expect lists_of(tab, "B") == [copy_note, "Copy top.txt: Was on A"]
    mark(tab, "B")
  }

  tab.reload()
  expect all_lists(tab) == [[], [], []] and tab.is_disabled("Mark all as copied")
}

test "a longer name moves a file only once the note outgrows its stick" {
  set_time_limit(120s)
  tab = open_three([3055, 1_000_000, 0])
  toggle_notes(tab)
  mark(tab, "A")
  rename(tab, "B", "Bo")
  expect all_lists(tab, ["A", "Bo", "C"]) == [[copy_note], [copy_note], []]
  expect tab.texts(css(".figures span"))[0] == "0 B free"
  rename(tab, "Bo", "Bob")
  expect lists_of(tab, "A") == ["Delete top.txt: Belongs on Bob", copy_note]
}

test "ticking the box in the middle of a repack keeps the plan" {
  set_time_limit(120s)
  tab = open_repack()
  mark(tab, "B")
  toggle_notes(tab)
  expect lists_of(tab, "A") == [copy_note, "Copy go/b: Was on B"] and lists_of(tab, "B") == []
}

test "a colleague's file with the note's name is left alone" {
  set_time_limit(120s)
  tab = open_three()
  toggle_notes(tab)
  check(tab, "B", "{on_b}, 7\tMay\tWHERE.txt")
  expect tab.is_visible("1 stranger (7 B)")
  expect all_lists(tab) == [[copy_note], ["Copy WHERE-2.txt: Note of where the rest is"], []]
  expect steps_of(downloaded(tab, "B", "Linux script"))[0] == "drop 'WHERE-2.txt'"
  expect note_of(tab, "B") == "This is B\r\n{usual_lines}"
  expect tab.downloads().last()?.name == "WHERE-2.txt"
}

test "a script doesn't take the note for the file that tells its stick from the others" {
  set_time_limit(120s)
  tab = open_recorded(Setup { sticks: sticks([100]) }, ["1 a"], "1 a")
  toggle_notes(tab)
  tab.click("Mark all as copied")
  use_listing(tab, "1 a, 1 b")
  expect downloaded(tab, "A", "Linux script").lines().filter(line => line.starts_with("own "))
    == ["own 'a'"]
}

test "two tabs each mark a stick, and both notes are recorded" {
  set_time_limit(120s)
  (first, second) = (open_three(), open_tab("/"))
  toggle_notes(first)
  show_lists(first, "A")
  show_lists(second, "B")
  first.click("Mark as copied")
  second.click("Mark as copied")
  expect second.is_checked(box) and all_lists(first) == [[], [], []]
}

test "the notes' room outlasts the long note that it was made for, until the box is unticked" {
  set_time_limit(120s)
  setup = Setup { sticks: sticks([110]), leaves_notes: true }
  tab = open_with(setup, "50 Algorithms/a, 30 Databases/a")
  expect left_out(tab).map(line => line.cut(':').0) == ["Databases/a"]
  show_lists(tab, "A")
  tab.click("Mark all as copied")
  use_listing(tab, "90 x")
  expect left_out(tab) == ["x: It needs 130 B with the note, which is more than any stick holds."]

  toggle_notes(tab)
  toggle_notes(tab)
  expect lists_of(tab, "A")
    == ["Delete Algorithms/a: Gone from the library", copy_note, "Copy x: New"]
  expect note_of(tab, "A").size == 11
}
