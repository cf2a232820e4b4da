// A browser doesn't write over an earlier download, so a name has to stand for just one script.
import codec
import test_tabs { BrowserTab, css, wait }
import ../project { Setup }
import ../rules/fixtures { sticks }
import ./visits { check, open_with, rename, show_lists, use_listing }

with test_tabs

// Downloads both of a stick's scripts, and expects the page's commands to name them.
fn download_both(tab: BrowserTab, stick: Str) {
  // Chromium drops the eleventh download of a burst.
  wait(2s)
  show_lists(tab, stick)
  tab.click("Linux script")
  tab.click("Windows script")
  [.., linux, windows] = tab.downloads().map(file => file.name) else panic("nothing was saved")
  expect tab.texts(css(".how code")) == [
    "sh ~/Downloads/{linux} /media/stick",
    "powershell -ExecutionPolicy Bypass -File C:\\…\\{windows} E:\\",
  ]
}

test "next month's commands run next month's scripts" {
  set_time_limit(120s)
  library = "6000\tMay\tGo/a, 5000\tMay\tPy/a"
  tab = open_with(Setup { sticks: sticks([8000, 6000]), leaves_notes: true }, library)
  download_both(tab, "A")
  tab.click("Mark all as copied")
  use_listing(tab, "{library}, 1000\tMay\tGo/new/b")
  download_both(tab, "A")

  expect Set.of(tab.downloads().map(file => file.name)).size == 4
  steps = tab.downloads()[2].text().lines()
  note = "This is A\r\nGo: A\r\nGo/new: A\r\nPy: B\r\n"
  expect steps.has("put 'Go/new/b'") and steps.has("note 'WHERE.txt' '{codec.base64(note)}'")
}

// Each of these changes a script, and some leave its stick's lists as they are.
type Change = new_file | other_file | new_name | notes | stranger | marking

test "scripts that differ have different names, which need no quotes" {
  set_time_limit(120s)
  var library: Text = "10 a, 900 z", name: Text = "A"
  tab = open_with(Setup { sticks: sticks([500]) }, library)
  download_both(tab, name)
  for at, change in Change.all + Change.all.reversed() {
    match change {
      :new_file | :marking => {
        if change == :marking { tab.click("Mark all as copied") }
        library += ", 10 new{at}"
        use_listing(tab, library)
      }
      :other_file => use_listing(tab, "{library}, 900 big{at}".replace("900 z, ", ""))
      :new_name => {
        rename(tab, name, "{name} ’ñ$")
        name += " ’ñ$"
      }
      :notes => tab.click("Leave a note on each stick")
      :stranger => check(tab, name, "1 NEW{at}, 1 A")
    }

    download_both(tab, name)
  }

  // Windows ignores case, so a name has no capitals.
  for file in tab.downloads() {
    expect file.name.bytes.all(byte => byte is 'a'..='z' | '0'..='9' | '-' | '.')
    expect tab.downloads().all(other => (other.name == file.name) == (other.body == file.body))
  }
}
