// A browser doesn't write over an earlier download, so a name has to stand for just one script.
import codec
import test_tabs { BrowserTab, css }
import ../project { Setup }
import ../rules/fixtures { sticks }
import ./visits { open_with, show_lists, use_listing }

with test_tabs

// Downloads both of a stick's scripts, and expects the page's commands to name them.
fn download_both(tab: BrowserTab, stick: Str) {
  show_lists(tab, stick)
  tab.click("Linux script")
  tab.click("Windows script")
  [.., linux, windows] = tab.downloads().map(file => file.name) else panic("nothing was saved")
  expect tab.texts(css(".how code")) == [
    "sh ~/Downloads/{linux} /media/stick",
    "powershell -ExecutionPolicy Bypass -File C:\\…\\{windows} E:\\",
  ]
}

test "next month's commands run next month's scripts" {
  set_time_limit(120s)
  library = "6000\tMay\tGo/a, 5000\tMay\tPy/a"
  tab = open_with(Setup { sticks: sticks([8000, 6000]), leaves_notes: true }, library)
  download_both(tab, "A")
  tab.click("Mark all as copied")
  use_listing(tab, "{library}, 1000\tMay\tGo/new/b")
  download_both(tab, "A")

  expect Set.of(tab.downloads().map(file => file.name)).size == 4
  steps = tab.downloads()[2].text().lines()
  note = "This is A\r\nGo: A\r\nGo/new: A\r\nPy: B\r\n"
  expect steps.has("put 'Go/new/b'") and steps.has("note 'WHERE.txt' '{codec.base64(note)}'")
}
