import test_tabs { BrowserTab, css, open_tab, role }
import ../project { Setup }
import ../rules/fixtures { sticks }
import ./visits { check, open_recorded, show_lists }

with test_tabs

test "a stick is added, kept over a reload, removed and brought back" {
  tab = open_tab("/")
  tab.click("Add a stick")
  tab.type("Name", "Disk")
  tab.type("Capacity", "500")
  tab.type("Format", "NTFS")
  expect tab.is_visible("That's 500,000,000,000 bytes.")
  tab.click("Save")
  tab.reload()
  expect tab.texts(css(".drive .contents")) == ["Empty", "Empty", "Empty", "Empty", "Library"]

  tab.click("Edit Disk")
  expect tab.value("Capacity") == "500 GB"
  tab.click("Remove")
  expect tab.count(css(".drive")) == 4
  tab.click("Undo")
  expect tab.count(css(".drive")) == 5
  tab.click("Redo")
  expect tab.count(css(".drive")) == 4
}

test "a half-filled form says what it lacks, and changes nothing" {
  tab = open_tab("/")
  tab.click("Edit SanDisk")
  tab.type("Capacity", "lots")
  tab.click("Save")
  expect tab.texts(css("dialog .alert")) == ["Enter a capacity such as 7.7 GB or 950 MB."]
  tab.type("Name", "kingston ")
  expect tab.texts(css("dialog .alert")) == ["Another stick has that name."]
  tab.click("Cancel")
  expect tab.is_disabled("Undo")
  tab.click("Edit SanDisk")
  expect tab.value("Capacity") == "7.7 GB"
}

test "two tabs share their changes, and neither can undo the other's" {
  (first, second) = (open_tab("/"), open_tab("/"))
  first.click("Edit Keyring")
  second.click("Edit SanDisk")
  first.click("Remove")
  second.type("Name", "Red")
  second.click("Save")
  expect first.texts(css(".drive h2")) == ["Kingston", "Red", "Yoel’s"]
  expect first.is_disabled("Undo")
}

test "a stick names its largest pieces" {
  tab = open_tab("/")
  tab.click("Paste a listing")
  tab.type("Listing", "3.9 GB a\n3.81 GB b\n3.95 GB c\n3.82 GB d\n3.8 GB e/x\n3.85 GB e/y\n3 GB f")
  tab.click("Use this listing")
  expect tab.texts(css(".drive .contents")) == ["c, a, d and 1 more", "e", "f", "Empty"]
}

test "two tabs that add a stick at once keep both" {
  (first, second) = (open_tab("/"), open_tab("/"))
  first.click("Add a stick")
  second.click("Add a stick")
  save_as(first, "Red")
  save_as(second, "Blue")
  expect first.texts(css(".drive h2"))[4..] == ["Red", "Blue"]
}

fn save_as(tab: BrowserTab, name: Str, capacity: Str = "4") {
  tab.type("Name", name)
  tab.type("Capacity", capacity)
  tab.click("Save")
}

test "whatever form is open, it leaves alone a stick that another tab adds" {
  (first, second) = (open_tab("/"), open_tab("/"))
  first.click(each("Add a stick", "Edit Keyring", "Edit SanDisk"))
  if each(false, true) {
    second.click("Edit Keyring")
    second.click("Remove")
  }

  second.click("Add a stick")
  save_as(second, "Blue")
  save_as(first, "Red")
  names = first.texts(css(".drive h2"))
  expect names.has("Red") and names.has("Blue")
}

test "the size on a stick's label picks its blocks, and its capacity still limits the load" {
  set_time_limit(120s)
  tab = open_tab("/")
  tab.click("Start my own")
  tab.click("Paste a listing")
  tab.paste("Listing", List.filled_by(1000, n => "2000 p{n}.html").join("\n"))
  tab.click("Use this listing")
  tab.click("Add a stick")
  tab.type("Capacity", "10 MB")
  tab.click("Save")
  expect tab.texts(css(".figures b")) == ["4.19 MB of 10 MB"] and tab.is_visible("Left out")

  tab.click("Edit Stick 1")
  tab.type("Size on the label", "32")
  tab.click("Save")
  tab.reload()
  expect tab.texts(css(".figures b")) == ["9.99 MB of 10 MB"] and tab.is_visible("Left out 396")

  tab.click("Edit Stick 1")
  expect tab.value("Size on the label") == "32 GB"
  tab.type("Format", "NTFS")
  tab.click("Save")
  expect tab.texts(css(".figures b")) == ["5.22 MB of 10 MB"] and tab.is_visible("Left out")
}

test "a label may be left blank, with a warning, but can't be unclear or under the capacity" {
  tab = open_tab("/")
  tab.click("Add a stick")
  tab.type("Capacity", "10 MB")
  expect tab.has_text(css("dialog"), "can undercount")
  tab.type("Size on the label", "5 MB")
  tab.click("Save")
  expect tab.texts(css("dialog .alert")) == ["The size on the label can't be under the capacity."]
  tab.type("Size on the label", "7.450")
  expect tab.texts(css("dialog .alert"))
    == ["Enter a size on the label such as 32 GB, or leave it blank."]
  tab.click("Save")
  expect tab.count(css(".drive")) == 4

  tab.type("Size on the label", "10 MB")
  expect not tab.has_text(css("dialog"), "can undercount")
  tab.click("Save")
  expect tab.count(css(".drive")) == 5
}

test "a stick may have only strangers, and the eleventh has the first one's color" {
  set_time_limit(120s)
  tab = open_recorded(Setup { sticks: sticks([100]) }, ["10 guide, 5 x"], "20 guide/a, 5 x")
  show_lists(tab, "A")
  tab.click("Mark all as copied")
  tab.click("Add a stick")
  save_as(tab, "B", capacity: "100 B")
  check(tab, "B", "7 mine.jpg")
  expect tab.texts(css(".drive .contents")) == ["Library", "Only strangers"]

  for number in 3..=11 {
    tab.click("Add a stick")
    save_as(tab, "Stick {number}")
  }

  expect tab.texts(css(".drive.color-0 h2")) == ["A", "Stick 11"]
}
