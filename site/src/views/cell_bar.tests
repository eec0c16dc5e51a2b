import test_tabs
import ../helpers {
  cell_at, change_assignment, count_missing_as, give, grades, note, open_small_class, row,
}

with test_tabs

test "the line under the grid gives the points that an M counts as, and it's still copied as M" {
  tab = open_small_class()
  give(tab, 1, "2 13 45 80 M")
  count_missing_as(tab, 2, 50)
  tab.click(cell_at(1, 5))
  expect note(tab) == "Missing, which counts as 50 out of 100."
  tab.press("ctrl+c")
  expect tab.copied() == "M\r\n"
  count_missing_as(tab, 2, 33)
  change_assignment(tab, "Final", "Points possible", "7.5")
  expect note(tab) == "Missing, which counts as 2.48 out of 7.5."
  tab.click(cell_at(2, 1))
  expect note(tab) == "Missing, which is 0 out of 5. It's dropped."
}

test "the line under the grid says what a lifted score counts as, and only if it's lifted" {
  lifted = "It counts as 50, the same as missing work."
  (final, said) = each(
    ("30", "30 out of 100. {lifted}"),
    ("52L", "52 out of 100, less 10% for being late, is 46.8. {lifted}"),
    ("0L", "0 out of 100, and late, with nothing taken off. {lifted}"),
    ("50", "50 out of 100."),
    ("60L", "60 out of 100, less 10% for being late, is 54."),
  )
  tab = open_small_class()
  count_missing_as(tab, 2, 50)
  give(tab, 1, "2 13 45 80 {final}")
  tab.press("end")
  expect row(tab, 1)[4] == final and note(tab) == said
}

test "late work can be extra credit too" {
  tab = open_small_class()
  give(tab, 1, "2 13 45 80 110L")
  tab.press("end")
  expect grades(tab)[0] == "87.9% B"
  expect note(tab)
    == "110 out of 100, less 10% for being late, is 99. That's 10 over, which counts as extra credit."
}

test "a lifted score can be dropped, and work with no score isn't lifted" {
  tab = open_small_class()
  count_missing_as(tab, 1, 40)
  give(tab, 3, "L 2 45 80")
  expect grades(tab)[2] == "84.0% B"
  expect note(tab) == "Handed in late. It won't count until it has a score."
  tab.click(cell_at(3, 2))
  expect note(tab) == "2 out of 20. It counts as 8, the same as missing work. It's dropped."
  tab.click(cell_at(2, 5))
  expect note(tab) == "Not graded yet. Type a score out of 100, then Enter."
}
