import test_tabs { BrowserTab, css }
import ../helpers {
  add_labs, change_setting, count_missing_as, give, grades, open_small_class, row,
}

with test_tabs

fn listed(tab: BrowserTab) -> List<Text> { tab.texts(css(".missing-list li")) }

test "missing work is listed even while it's dropped" {
  tab = open_small_class()
  expect not tab.is_visible("Missing work")
  tab.press("up")
  expect tab.is_visible("Missing work") and listed(tab) == ["Pop 77.8% C"]
  expect row(tab, 2)[0] == "M dropped" and tab.is_disabled("Undo")
}

test "the highest grade comes first, with the drops chosen afresh" {
  tab = open_small_class()
  give(tab, 3, "4 M M 80")
  expect grades(tab)[2] == "54.4% F" and row(tab, 3)[2] == "M dropped"
  expect listed(tab) == ["Genes 87.3% B", "Cells 86.4% B", "Both together 88.0% B"]
}

test "ties are in the grid's order" {
  tab = open_small_class()
  give(tab, 3, "M 20 50 M M")
  expect listed(tab) == [
    "Midterm 67.0% D",
    "Final 67.0% D",
    "Pop wouldn't change the grade 40.0% F",
    "All 3 together 94.0% A",
  ]
}

test "work that's handed in counts as late" {
  tab = open_small_class()
  give(tab, 1, "2 13 45 80 M")
  expect grades(tab)[0] == "58.2% F" and listed(tab) == ["Final 85.2% B"]
  expect tab.has_text(css("aside"), "only the assignments added so far")
  change_setting(tab, "Late penalty in category 2", "100")
  expect listed(tab) == ["Final wouldn't change the grade 58.2% F"]
}

test "work that would change nothing is listed, at the top letter too" {
  (marks, grade) = each(("5 20 M 80", "88.0% B"), ("5 20 M 95", "97.0% A"))
  tab = open_small_class()
  give(tab, 3, marks)
  expect grades(tab)[2] == grade and listed(tab) == ["Genes wouldn't change the grade {grade}"]
}

test "work that has no weight is listed, though its student has no grade" {
  tab = open_small_class()
  change_setting(tab, "Weight of category 1", "0")
  tab.press("m")
  expect grades(tab)[2] == "–" and listed(tab) == ["Pop wouldn't change the grade"]
}

test "the list names a category that it leaves out" {
  tab = open_small_class()
  add_labs(tab)
  tab.press("up")
  expect tab.texts(css(".missing-list p"))
    == ["Labs (25%) has no assignments yet, so it's left out."]
}

test "work that counts for something is still listed, and handing it in never costs" {
  tab = open_small_class()
  give(tab, 1, "2 13 45 80 M")
  count_missing_as(tab, 2, 50)
  expect grades(tab)[0] == "73.2% C" and listed(tab) == ["Final 85.2% B"]
  change_setting(tab, "Late penalty in category 2", each("50", "70", "100"))
  expect grades(tab)[0] == "73.2% C" and listed(tab) == ["Final wouldn't change the grade 73.2% C"]
  give(tab, 1, "2 13 45 80 {each("90L", "100L")}")
  expect grades(tab)[0] == "73.2% C"
}
