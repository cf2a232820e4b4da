import test_tabs { BrowserTab, css, open_tab }
import ./views/visits { open_small }

with test_tabs

test "every tab fits a phone" {
  tab = open_tab("/")
  tab.resize(360, 740)
  tab.click("See next month")
  for section in ["Outline", "Copy and delete 24", "Left out 1"] {
    tab.click(section)
    expect not tab.overflows_horizontally(css("html"))
  }
}

test "clicking and typing at random breaks nothing" {
  set_time_limit(180s)
  open_tab("/").run_random_steps(60)
}

test "on each screen, Tab reaches every button" {
  set_time_limit(120s)
  tab = open_small()
  tab.click(each("Outline", "Copy and delete 5", "Left out 1", "Edit A", "Paste a listing"))
  within = if tab.count(css("dialog")) > 0 { "dialog" } else { "main" }

  // The arrow keys go between tabs, and the outline has all that the map's tiles do.
  var unreached = tab.texts(css("{within} button:enabled:not([role=tab], .tile)"))
  expect unreached != []
  for _ in 0..45 {
    // In a text area, Tab types a tab unless Escape comes first.
    if tab.count(css("textarea:focus")) > 0 { tab.press("escape") }
    tab.press("tab")
    focused = tab.texts(css("button:focus"))
    unreached.retain(button => not focused.has(button))
    if unreached.is_empty() { break }
  }

  expect unreached == []
}
