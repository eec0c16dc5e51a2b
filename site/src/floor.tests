// Grading on the page, where missing work counts for something and is a floor under every score.
import test_tabs { css }
import ./helpers {
  count_missing_as, give, grades, missing_percents, open_small_class, press_each, row,
}

with test_tabs

test "an M counts as its category's percentage, until Undo takes that back" {
  tab = open_small_class()
  give(tab, 1, "2 13 45 80 M")
  expect grades(tab)[0] == "58.2% F"
  count_missing_as(tab, 2, 50)
  expect grades(tab)[0] == "73.2% C" and row(tab, 1) == ["2", "13 dropped", "45", "80", "M"]
  expect tab.texts(css("#breakdown li:last-child p")) == ["130 of 200 points"]
  expect tab.texts(css("tfoot td")).last() == "50.0%"
  tab.click("Undo")
  expect grades(tab)[0] == "58.2% F" and missing_percents(tab) == ["0", "0"]
}

test "what an M counts as can move the drop" {
  tab = open_small_class()
  give(tab, 3, "M 12 40 80")
  expect grades(tab)[2] == "77.7% C" and row(tab, 3)[..3] == ["M dropped", "12", "40"]
  count_missing_as(tab, 1, 40)
  expect grades(tab)[2] == "78.5% C" and row(tab, 3)[..3] == ["M", "12 dropped", "40"]
  expect tab.texts(css("#breakdown p"))[0] == "42 of 55 points, after dropping Cells"
}

test "a lifted score can move the drop, and is still as it was typed" {
  tab = open_small_class()
  give(tab, 3, "0 12 40 80")
  expect grades(tab)[2] == "77.7% C" and row(tab, 3)[..3] == ["0 dropped", "12", "40"]
  count_missing_as(tab, 1, 50)
  expect grades(tab)[2] == "78.9% C" and row(tab, 3)[..3] == ["0", "12 dropped", "40"]
  expect tab.texts(css("#breakdown p"))[0] == "42.5 of 55 points, after dropping Cells"
}

test "a lifted score is in the class average, until the setting goes back to 0" {
  tab = open_small_class()
  count_missing_as(tab, 2, 50)
  give(tab, 1, "2 13 45 80 30")
  tab.reload()
  expect grades(tab)[0] == "73.2% C" and row(tab, 1)[4] == "30"
  expect tab.texts(css("tfoot td")).last() == "50.0%"
  count_missing_as(tab, 2, 0)
  expect grades(tab)[0] == "67.2% D" and row(tab, 1)[4] == "30"
}

test "ungraded, excused and unscored late work gets nothing from it" {
  tab = open_small_class()
  count_missing_as(tab, 2, 50)
  expect grades(tab) == ["82.2% B", "69.8% D", "–"]
  give(tab, 2, "M E 40 70L E")
  give(tab, 1, "2 13 45 80 M")
  expect grades(tab) == ["73.2% C", "69.8% D", "–"]
  press_each(tab, "end l")
  expect grades(tab)[0] == "82.2% B"
}

test "scoring missing work doesn't lower the grade" {
  (final, grade) = each(
    ("M", "73.2% C"),
    ("30", "73.2% C"),
    ("0", "73.2% C"),
    ("52L", "73.2% C"),
    ("51", "73.5% C"),
    ("60L", "74.4% C"),
    ("E", "82.2% B"),
  )
  tab = open_small_class()
  count_missing_as(tab, 2, 50)
  give(tab, 1, "2 13 45 80 M")
  give(tab, 1, "2 13 45 80 {final}")
  expect grades(tab)[0] == grade
}

test "each category has its own percentage, which is there after a reload" {
  tab = open_small_class()
  count_missing_as(tab, 1, 40)
  count_missing_as(tab, 2, 50)
  give(tab, 3, "M M M M M")
  tab.reload()
  expect grades(tab)[2] == "46.0% F" and missing_percents(tab) == ["40", "50"]
}
