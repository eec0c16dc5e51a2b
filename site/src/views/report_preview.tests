import test_tabs { css, open_tab }
import ../helpers {
  cell_at, current_cell, open_report, open_small_class, press_each, reported, row,
}

with test_tabs

type Way = panel | menu | find

test "each way in shows the selected student, and Escape returns to the same cell" {
  tab = open_small_class()
  tab.click(cell_at(2, 5))
  match each(Way.all) {
    :panel => tab.click("Progress report")
    :menu => for it in ["More", "Progress reports…"] { tab.click(it) }
    :find => press_each(tab, "/ r e p enter")
  }

  expect reported(tab) == ["Ben"] and not tab.is_visible(css("#sheet"))
  tab.press("escape")
  expect reported(tab) == [] and tab.is_focused(css("#sheet")) and current_cell(tab) == (2, 5)
  tab.press("e")
  expect row(tab, 2)[4] == "E"
}

test "no other name is in sight, even in a message that was just shown" {
  tab = open_small_class()
  press_each(tab, "4 5 tab")
  expect tab.is_visible("Cy has 45 out of 5, which counts as extra credit.")
  open_report(tab, "Ben")
  expect ["Ada", "Ben", "Cy"].filter(it => tab.screen().contains(it)) == ["Ben"]
}

test "no key or paste changes a mark, wherever the focus is" {
  tab = open_small_class()
  press_each(tab, "4 tab 9 tab ctrl+z up")
  tab.click("Progress report")
  saved = tab.stored(:local, "gradebook")
  tab.paste(css(each(".reports", ".report h2")), "5")
  for key in "m l e delete backspace 5 enter f2 ctrl+z ctrl+shift+z".words() {
    tab.press(key)
    expect tab.stored(:local, "gradebook") == saved and reported(tab) == ["Ben"]
  }
}

test "a classmate doesn't take the place of a student whom another tab removes" {
  tab = open_small_class()
  open_report(tab, "Cy")
  other = open_tab("/")
  other.click("Edit Cy")
  other.click("Remove")
  expect reported(tab) == [] and tab.is_visible("Nobody fits, so there's nothing to print.")
}
