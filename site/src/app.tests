import test_tabs { BrowserTab, css, open_blank_tab }
import ./helpers { begin_assignment, cell_at, open_small_class, press_each, row }

with test_tabs

test "on a phone, the page fits and a second tap opens a cell" {
  tab = open_blank_tab()
  tab.add_touch_screen()
  tab.resize(360, 740)
  tab.visit("/")
  expect not tab.overflows_horizontally(css("html"))
  tab.tap(cell_at(8, 5))
  tab.tap(cell_at(8, 5))
  tab.type("Score out of 25", "19")
  tab.tap("Late")
  expect row(tab, 8)[4] == "19L dropped"
}

test "the teacher is told if a score can't be saved" {
  tab = open_small_class()
  tab.set_storage_full(true)
  press_each(tab, "4 tab")
  expect tab.is_visible("Your changes couldn't be saved on this device.") and row(tab, 3)[0] == "4"
}

test "random clicks and keys don't break the page" {
  set_time_limit(120s)
  open_small_class().run_random_steps(150)
}

test "the browser asks before a reload loses a score that's being typed" {
  tab = open_small_class()
  tab.press("4")
  tab.reload()
  expect tab.browser_messages() == ["Leave site?"]
}

type Unsaved = score | slip | roster | assignment | weight | no_room

fn begin(tab: BrowserTab, work: Unsaved) {
  match work {
    :score => press_each(tab, "f2 4")
    :slip => press_each(tab, "4 x enter")
    :roster => {
      tab.click("Add students")
      tab.type(css("textarea"), "Di\nEd")
    }
    :assignment => begin_assignment(tab, "Plants")
    :weight => {
      tab.click("Weights and drops")
      tab.type("Weight of category 1", "10")
    }
    :no_room => {
      tab.set_storage_full(true)
      press_each(tab, "4 tab")
    }
  }
}

test "leaving asks first, whatever work would be lost" {
  tab = open_small_class()
  begin(tab, each(Unsaved.all))
  tab.reload()
  expect tab.browser_messages() == ["Leave site?"]
}

test "leaving doesn't ask once that work is canceled or saved, or for an untouched form" {
  tab = open_small_class()
  begin(tab, each(Unsaved.all))
  tab.set_storage_full(false)
  press_each(tab, "escape m")
  tab.click("Weights and drops")
  tab.reload()
  expect tab.browser_messages() == []
}
