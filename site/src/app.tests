import test_tabs { css, open_blank_tab }
import ./helpers { cell_at, open_small_class, press_each, row }

with test_tabs

test "on a phone, the page fits and a second tap opens a cell" {
  tab = open_blank_tab()
  tab.add_touch_screen()
  tab.resize(360, 740)
  tab.visit("/")
  expect not tab.overflows_horizontally(css("html"))
  tab.tap(cell_at(8, 5))
  tab.tap(cell_at(8, 5))
  tab.type("Score out of 25", "19")
  tab.tap("Late")
  expect row(tab, 8)[4] == "19L dropped"
}

test "the teacher is told if a score can't be saved" {
  tab = open_small_class()
  tab.set_storage_full(true)
  press_each(tab, "4 tab")
  expect tab.is_visible("Your changes couldn't be saved on this device.") and row(tab, 3)[0] == "4"
}

test "random clicks and keys don't break the page" {
  set_time_limit(120s)
  open_small_class().run_random_steps(150)
}

test "the browser asks before a reload loses a score that's being typed" {
  tab = open_small_class()
  tab.press("4")
  tab.reload()
  expect tab.browser_messages() == ["Leave site?"]
}
