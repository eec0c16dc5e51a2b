import test_tabs { css }
import ../helpers { cell_at, column, grades, open_small_class, press_each, row, saved }

with test_tabs

test "a block from a spreadsheet is pasted at the cursor, as one step" {
  tab = open_small_class()
  tab.click(cell_at(2, 4))
  tab.paste(css("#sheet"), "71\tm\r\n88.5L\texcused\r\n")
  expect row(tab, 2)[3..] == ["71L", "M"] and row(tab, 3)[3..] == ["88.5L", "E"]
  expect tab.is_visible("Pasted 4 cells, and 1 stayed late.")
  tab.press("ctrl+z")
  expect row(tab, 2)[3..] == ["70L", ""] and row(tab, 3)[3..] == ["", ""]
}

test "one value fills the selection" {
  tab = open_small_class()
  press_each(tab, "end shift+up")
  tab.paste(css("#sheet"), "90")
  expect [row(tab, 1)[4], row(tab, 2)[4], row(tab, 3)[4]] == ["", "90", "90"]
}

test "a paste that's too long, or has a bad cell, changes nothing" {
  tab = open_small_class()
  tab.click(cell_at(2, 5))
  tab.paste(css("#sheet"), each("1\n2\n3", "1\nabsent"))
  expect tab.has_text(css(".toast"), "Nothing was pasted") and tab.is_disabled("Undo")
}

test "the selection is copied as it would be typed" {
  tab = open_small_class()
  tab.click(cell_at(1, 2))
  press_each(tab, "shift+down shift+right shift+right ctrl+c")
  expect tab.copied() == "13\t45\t80\r\nE\t40\t70L\r\n"
}

test "any other pasted mark replaces late work, and isn't said to stay late" {
  tab = open_small_class()
  tab.click(cell_at(2, 4))
  mark = each("M", "E", "L", "60L")
  tab.paste(css("#sheet"), mark)
  expect row(tab, 2)[3] == mark and tab.is_visible("Pasted 1 cell.")
}

test "a copied row replaces M and E, but not lateness or what its blanks fall on" {
  tab = open_small_class()
  tab.click(cell_at(2, 5))
  press_each(tab, "5 0 up shift+home ctrl+c down")
  tab.paste(css("#sheet"), tab.copied() else panic("Ada's row was copied"))

  // Ben has 40% of 47/55 and 60% of 122/200.
  expect row(tab, 2) == ["2", "13 dropped", "45", "80L", "50"] and grades(tab)[1] == "70.8% C"
}

test "cells from a web page may have no-break spaces" {
  tab = open_small_class()
  tab.paste(css("#sheet"), "4\u{a0}L\t\u{a0}\t\u{a0}E")
  expect row(tab, 3) == ["4L", "", "E", "", ""]
}

test "a pasted column leaves late work late, and says so" {
  tab = open_small_class()
  tab.click(cell_at(1, 4))
  tab.paste(css("#sheet"), "80\n75\n90\n")
  expect column(tab, 4) == ["80", "75L", "90"] and grades(tab)[1] == "72.5% C"
  expect tab.is_visible("Pasted 3 cells, and 1 stayed late.")
  tab.press("ctrl+z")
  expect column(tab, 4) == ["80", "70L", ""] and tab.is_disabled("Undo")
}

test "pasted blanks leave their cells alone, and aren't counted" {
  tab = open_small_class()
  tab.click(cell_at(1, 1))
  tab.paste(css("#sheet"), "3\n\n4\n")
  expect column(tab, 1) == ["3", "M dropped", "4"] and tab.is_visible("Pasted 2 cells.")
  tab.click(cell_at(1, 2))
  tab.paste(css("#sheet"), "\n\n18\n")
  expect column(tab, 2) == ["13 dropped", "E", "18"] and tab.is_visible("Pasted 1 cell.")
  expect grades(tab) == ["82.9% B", "69.8% D", "90.0% A"]
}

// Ben's row has every kind of mark but a lone L, which pressing L adds.
test "over any mark, a pasted blank does nothing, and a pasted score does what typing does" {
  tab = open_small_class()
  tab.click(cell_at(2, each(1..=5)))
  press_each(tab, each("", "l"))
  before = saved(tab)
  tab.paste(css("#sheet"), " \n")
  expect saved(tab) == before
  tab.paste(css("#sheet"), "4")
  pasted = saved(tab)
  press_each(tab, "ctrl+z 4 enter")
  expect saved(tab) == pasted and pasted != before
}
