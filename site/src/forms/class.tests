import test_tabs { BrowserTab, css, open_tab }
import ../helpers { create_class, current_cell, grades, names, open_small_class, press_each }

with test_tabs

fn edit_class(tab: BrowserTab) {
  tab.click(css("h1 button"))
  tab.click("Rename or delete this class…")
}

fn delete_class(tab: BrowserTab) {
  edit_class(tab)
  tab.click("Delete")
  tab.click("Delete class")
}

test "a class is set up from nothing, beside the old one" {
  tab = open_small_class()
  create_class(tab, "Art")
  tab.click("Enter the roster")
  tab.type(css("textarea"), "Di\nEd")
  tab.click("Add 2 students")
  expect tab.is_visible("It has 2 students.")
  tab.click("Add the first assignment")
  tab.type("Name", "Sketch")
  press_each(tab, "enter 9 enter 7 enter")
  tab.reload()
  expect grades(tab) == ["90.0% A-", "70.0% C-"]
  tab.click("Art")
  tab.click("Biology")
  expect names(tab) == ["Ada", "Ben", "Cy"] and current_cell(tab) == (3, 1)
  expect tab.is_focused(css("#sheet"))
}

test "Undo doesn't reach into the class that was open before" {
  tab = open_small_class()
  edit_class(tab)
  tab.type("Name", "Botany")
  tab.click("Save")
  expect tab.texts(css("h1")) == ["Botany"] and tab.is_enabled("Undo")
  create_class(tab, "Art")
  expect tab.is_disabled("Undo")
}

test "deleting asks first, and the last class leaves an empty one" {
  tab = open_small_class()
  edit_class(tab)
  tab.click("Delete")
  tab.press("escape")
  tab.click("Cancel")
  expect names(tab).size == 3
  delete_class(tab)
  expect tab.texts(css("h1")) == ["My class"] and tab.is_visible("Set up this class")
}

test "a form closes if another tab deletes its class" {
  first = open_small_class()
  create_class(first, "Art")
  edit_class(first)
  delete_class(open_tab("/"))
  expect first.texts(css("h1")) == ["Biology"] and first.count(css("dialog")) == 0
}
