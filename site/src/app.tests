import test_tabs { css, open_blank_tab }
import ./helpers { cell_at, row }

with test_tabs

test "on a phone, the page fits and a second tap opens a cell" {
  tab = open_blank_tab()
  tab.add_touch_screen()
  tab.resize(360, 740)
  tab.visit("/")
  expect not tab.overflows_horizontally(css("html"))
  tab.tap(cell_at(8, 5))
  tab.tap(cell_at(8, 5))
  tab.type("Score out of 25", "19")
  tab.tap("Late")
  expect row(tab, 8)[4] == "19L dropped"
}
