import test_tabs { css, open_tab }
import ../helpers { count_missing_as, grades, names, open_small_class, press_each, row }

with test_tabs

test "a first visit shows the sample class" {
  tab = open_tab("/")
  expect tab.is_visible("Biology (sample)") and names(tab).size == 20
}

test "each row has its marks, its drops and its grade" {
  tab = open_small_class()
  expect tab.texts(css(".band")) == ["Quizzes 40% · drop 1", "Exams 60%"]
  expect row(tab, 1) == ["2", "13 dropped", "45", "80", ""]
  expect row(tab, 2) == ["M dropped", "E", "40", "70L", ""]

  // Ada has 40% of 47/55 and 60% of 80. Ben has 40% of 40/50 and 60% of 63.
  expect grades(tab) == ["82.2% B", "69.8% D", "–"]
}

test "the averages count missing work, and leave out excused and ungraded work" {
  tab = open_small_class()
  expect tab.texts(css("tfoot td")) == ["76.0%", "20.0%", "65.0%", "85.0%", "71.5%", "–"]
}

test "names and headings stay in view when the grid is scrolled" {
  tab = open_tab("/")
  tab.resize(1000, 500)
  (name, heading) = (css("th", text: "Tala Yazzie"), css(".work:last-child"))
  (left, top) = (tab.bounding_box(name).x, tab.bounding_box(heading).y)
  tab.scroll_by(css(".sheet"), 2000, 2000)
  expect tab.bounding_box(name).x == left and tab.bounding_box(name).y < 500
  expect tab.bounding_box(heading).y == top and tab.bounding_box(heading).x < 1000
}

test "the cursor is scrolled clear of the frozen edges" {
  tab = open_tab("/")
  tab.resize(1000, 500)
  tab.press("ctrl+end")
  last = tab.bounding_box(css(".mark.current"))
  expect last.y + last.height <= tab.bounding_box(css("tfoot")).y + 1.0
  expect last.x + last.width <= tab.bounding_box(css("aside")).x + 1.0
  for _ in 0..12 { press_each(tab, "up left") }
  (cell, corner) = (tab.bounding_box(css(".mark.current")), tab.bounding_box(css("thead .grade")))
  expect cell.x >= corner.x + corner.width and cell.y >= corner.y + corner.height
}

test "a category's heading says what missing work counts as, unless that's 0" {
  tab = open_small_class()
  count_missing_as(tab, 2, 50)
  expect tab.texts(css(".band")) == ["Quizzes 40% · drop 1", "Exams 60% Missing counts as 50%"]
  count_missing_as(tab, 1, 1)
  count_missing_as(tab, 2, 0)
  expect tab.texts(css(".band")) == ["Quizzes 40% · drop 1 Missing counts as 1%", "Exams 60%"]
}

test "a narrow category's heading has room to say so, and still clears the cursor" {
  tab = open_tab("/")
  tab.resize(1000, 500)
  count_missing_as(tab, 4, 100)
  tab.press("ctrl+end")
  expect not tab.overflows_horizontally(css(".band:last-child span"))
  for _ in 0..12 { tab.press("up") }
  corner = tab.bounding_box(css("thead .grade"))
  expect tab.bounding_box(css(".mark.current")).y >= corner.y + corner.height
}
