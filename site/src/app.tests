import test_tabs { BrowserTab, css, open_blank_tab, open_tab }
import ./helpers {
  begin_assignment, cell_at, column, grades, names, open_small_class, press_each, row,
  select_student,
}

with test_tabs

test "the example in README.md runs as shown" {
  tab = open_tab("/")
  expect tab.texts(css("#cell-note b")) == ["Isla Donnelly · Evolution"]
  expect names(tab)[6..10] == ["Isla Donnelly", "Zoë Fontaine", "Priya Iyer", "Caleb Johnson"]
  expect grades(tab)[6..10] == ["89.6% B+", "75.2% C", "95.9% A", "64.0% D"]
  press_each(tab, "2 4 enter m enter e enter 2 2 . 5 enter")
  expect column(tab, 5)[6..10] == ["24", "M dropped", "E", "22.5"]
  expect grades(tab)[6..10] == ["90.1% A-", "74.7% C", "95.9% A", "64.8% D"]
  select_student(tab, "Isla Donnelly")
  expect tab.is_visible("Keeping the A- takes 91%.")
}

test "on a phone, the page fits and a second tap opens a cell" {
  tab = open_blank_tab()
  tab.add_touch_screen()
  tab.resize(360, 740)
  tab.visit("/")
  expect not tab.overflows_horizontally(css("html"))
  tab.tap(cell_at(8, 5))
  tab.tap(cell_at(8, 5))
  tab.type("Score out of 25", "19")
  tab.tap("Late")
  expect row(tab, 8)[4] == "19L dropped"
}

test "the teacher is told if a score can't be saved" {
  tab = open_small_class()
  tab.set_storage_full(true)
  press_each(tab, "4 tab")
  expect tab.is_visible("Your changes couldn't be saved on this device.") and row(tab, 3)[0] == "4"
}

test "random clicks and keys don't break the page" {
  set_time_limit(120s)
  open_small_class().run_random_steps(150)
}

test "the browser asks before a reload loses a score that's being typed" {
  tab = open_small_class()
  tab.press("4")
  tab.reload()
  expect tab.browser_messages() == ["Leave site?"]
}

type Unsaved = score | slip | roster | assignment | weight | no_room

fn begin(tab: BrowserTab, work: Unsaved) {
  match work {
    :score => press_each(tab, "f2 4")
    :slip => press_each(tab, "4 x enter")
    :roster => {
      tab.click("Add students")
      tab.type(css("textarea"), "Di\nEd")
    }
    :assignment => begin_assignment(tab, "Plants")
    :weight => {
      tab.click("Weights and drops")
      tab.type("Weight of category 1", "10")
    }
    :no_room => {
      tab.set_storage_full(true)
      press_each(tab, "4 tab")
    }
  }
}

test "leaving asks first, whatever work would be lost" {
  tab = open_small_class()
  begin(tab, each(Unsaved.all))
  tab.reload()
  expect tab.browser_messages() == ["Leave site?"]
}

test "leaving doesn't ask once that work is canceled or saved, or for an untouched form" {
  tab = open_small_class()
  begin(tab, each(Unsaved.all))
  tab.set_storage_full(false)
  press_each(tab, "escape m")
  tab.click("Weights and drops")
  tab.reload()
  expect tab.browser_messages() == []
}
