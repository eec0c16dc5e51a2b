import test_tabs { css, open_tab }
import ../helpers {
  cell_at, change_assignment, count_missing_as, give, grades, names, note, open_small_class,
  press_each, row,
}

with test_tabs

test "a first visit shows the sample class" {
  tab = open_tab("/")
  expect tab.is_visible("Biology (sample)") and names(tab).size == 20
}

test "each row has its marks, its drops and its grade" {
  tab = open_small_class()
  expect tab.texts(css(".band")) == ["Quizzes 40% · drop 1", "Exams 60%"]
  expect row(tab, 1) == ["2", "13 dropped", "45", "80", ""]
  expect row(tab, 2) == ["M dropped", "E", "40", "70L", ""]

  // Ada has 40% of 47/55 and 60% of 80. Ben has 40% of 40/50 and 60% of 63.
  expect grades(tab) == ["82.2% B", "69.8% D", "–"]
}

test "the averages count missing work, and leave out excused and ungraded work" {
  tab = open_small_class()
  expect tab.texts(css("tfoot td")) == ["76.0%", "20.0%", "65.0%", "85.0%", "71.5%", "–"]
}

test "names and headings stay in view when the grid is scrolled" {
  tab = open_tab("/")
  tab.resize(1000, 500)
  (name, heading) = (css("th", text: "Tala Yazzie"), css(".work:last-child"))
  (left, top) = (tab.bounding_box(name).x, tab.bounding_box(heading).y)
  tab.scroll_by(css(".sheet"), 2000, 2000)
  expect tab.bounding_box(name).x == left and tab.bounding_box(name).y < 500
  expect tab.bounding_box(heading).y == top and tab.bounding_box(heading).x < 1000
}

test "the cursor is scrolled clear of the frozen edges" {
  tab = open_tab("/")
  tab.resize(1000, 500)
  tab.press("ctrl+end")
  last = tab.bounding_box(css(".mark.current"))
  expect last.y + last.height <= tab.bounding_box(css("tfoot")).y + 1.0
  expect last.x + last.width <= tab.bounding_box(css("aside")).x + 1.0
  for _ in 0..12 { press_each(tab, "up left") }
  (cell, corner) = (tab.bounding_box(css(".mark.current")), tab.bounding_box(css("thead .grade")))
  expect cell.x >= corner.x + corner.width and cell.y >= corner.y + corner.height
}

test "a category's heading says what missing work counts as, unless that's 0" {
  tab = open_small_class()
  count_missing_as(tab, 2, 50)
  expect tab.texts(css(".band")) == ["Quizzes 40% · drop 1", "Exams 60% Missing counts as 50%"]
  count_missing_as(tab, 1, 1)
  count_missing_as(tab, 2, 0)
  expect tab.texts(css(".band")) == ["Quizzes 40% · drop 1 Missing counts as 1%", "Exams 60%"]
}

test "a narrow category's heading has room to say so, and still clears the cursor" {
  tab = open_tab("/")
  tab.resize(1000, 500)
  count_missing_as(tab, 4, 100)
  tab.press("ctrl+end")
  expect not tab.overflows_horizontally(css(".band:last-child span"))
  for _ in 0..12 { tab.press("up") }
  corner = tab.bounding_box(css("thead .grade"))
  expect tab.bounding_box(css(".mark.current")).y >= corner.y + corner.height
}

test "the line under the grid gives the points that an M counts as, and it's still copied as M" {
  tab = open_small_class()
  give(tab, 1, "2 13 45 80 M")
  count_missing_as(tab, 2, 50)
  tab.click(cell_at(1, 5))
  expect note(tab) == "Missing, which counts as 50 out of 100."
  tab.press("ctrl+c")
  expect tab.copied() == "M\r\n"
  count_missing_as(tab, 2, 33)
  change_assignment(tab, "Final", "Points possible", "7.5")
  expect note(tab) == "Missing, which counts as 2.48 out of 7.5."
  tab.click(cell_at(2, 1))
  expect note(tab) == "Missing, which is 0 out of 5. It's dropped."
}

test "the help doesn't call missing work a zero" {
  tab = open_small_class()
  count_missing_as(tab, 2, 50)
  tab.click("Help")
  expect tab.has_text(css("dialog"), "Missing work counts as a percentage of its points.")
  expect not tab.has_text(css("dialog"), "zero")
}

test "the line under the grid says what a lifted score counts as, and only if it's lifted" {
  lifted = "It counts as 50, the same as missing work."
  (final, said) = each(
    ("30", "30 out of 100. {lifted}"),
    ("52L", "52 out of 100, less 10% for being late, is 46.8. {lifted}"),
    ("0L", "0 out of 100, and late, with nothing taken off. {lifted}"),
    ("50", "50 out of 100."),
    ("60L", "60 out of 100, less 10% for being late, is 54."),
  )
  tab = open_small_class()
  count_missing_as(tab, 2, 50)
  give(tab, 1, "2 13 45 80 {final}")
  tab.press("end")
  expect row(tab, 1)[4] == final and note(tab) == said
}

test "the help and the form explain the floor" {
  tab = open_small_class()
  tab.click(each("Help", "Weights and drops"))
  expect tab.has_text(
    css("dialog"),
    "floor too: no score counts for less, even after a late penalty.",
  )
}
