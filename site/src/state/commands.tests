import test_tabs { css, open_tab }
import ../helpers { cell_at, current_cell, open_small_class, press_each, row }

with test_tabs

test "Undo brings back a score and goes to it, and Redo enters it again" {
  tab = open_small_class()
  tab.click(cell_at(1, 3))
  press_each(tab, "9 enter right ctrl+z")
  expect row(tab, 1)[2] == "45" and current_cell(tab) == (1, 3) and tab.is_disabled("Undo")
  tab.click("Redo")
  expect row(tab, 1)[2] == "9 dropped" and tab.is_focused(css("#sheet"))
}

test "a key that changes nothing isn't a step" {
  tab = open_small_class()
  press_each(tab, "m m ctrl+z")
  expect row(tab, 3)[0] == "" and tab.is_disabled("Undo")
}

test "Undo can't erase another tab's work" {
  first = open_small_class()
  first.press("m")
  second = open_tab("/")
  second.press("e")
  first.press("ctrl+z")
  expect row(first, 3) == ["M", "E", "", "", ""]
}

test "a pile of papers in any order is entered by finding each name" {
  tab = open_small_class()
  press_each(tab, "end / b e n enter 7 0 enter / a d a enter 9 0 enter")
  expect [row(tab, 1)[4], row(tab, 2)[4], row(tab, 3)[4]] == ["90", "70", ""]
}

test "the start of a name is found before the middle of one" {
  tab = open_tab("/")
  press_each(tab, "/ t a enter")
  expect tab.texts(css("aside h2")) == ["Tala Yazzie"]
}

test "an assignment can be found too" {
  tab = open_small_class()
  press_each(tab, "/ m i d enter")
  expect current_cell(tab) == (3, 4) and tab.is_disabled("Undo")
}

test "keys don't reach the grid while the help is open" {
  tab = open_small_class()
  press_each(tab, "? m")
  expect tab.is_visible("How grades work") and row(tab, 3)[0] == ""
  press_each(tab, "escape e")
  expect row(tab, 3)[0] == "E"
}

test "the current assignment can be edited without the pointer" {
  tab = open_small_class()
  tab.press("/")
  tab.type("What to find", "edit this a")
  tab.press("enter")
  expect tab.value("Name") == "Pop" and tab.is_focused("Name")
}
