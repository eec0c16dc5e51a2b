import test_tabs { BrowserTab, css, open_blank_tab }
import ../helpers { change_assignment, grades, open_small_class, press_each, row }

with test_tabs

fn headings(tab: BrowserTab) -> List<Text> { tab.texts(css(".work span")) }

test "a new assignment joins its category, and the cursor goes to the top of it" {
  tab = open_small_class()
  tab.click("Add assignment")
  expect tab.is_disabled("Add")
  tab.type("Name", "Plants")
  tab.type("Points possible", "25")
  press_each(tab, "enter 2 5 enter")
  expect headings(tab) == ["Pop", "Cells", "Genes", "Plants", "Midterm", "Final"]

  // Ada's quizzes are now 72/80.
  expect row(tab, 1)[3] == "25" and grades(tab)[0] == "84.0% B"
}

test "an assignment has to be worth some points" {
  tab = open_small_class()
  change_assignment(tab, "Pop", "Points possible", each("0", "", "ten", "-5"))
  expect tab.is_visible("Edit assignment") and grades(tab)[0] == "82.2% B"
}

test "an assignment keeps its place and its marks when its points change" {
  tab = open_small_class()
  tab.click("Edit Midterm")
  tab.type("Name", "Test 1")
  tab.type("Points possible", "80")
  tab.click("Save")
  expect headings(tab)[3..] == ["Test 1", "Final"] and grades(tab)[0] == "94.2% A"
}

test "an assignment takes its marks to another category" {
  tab = open_small_class()
  change_assignment(tab, "Genes", "Category", "Exams")

  // Ben's only graded quiz is now the missing one, which has to be kept.
  expect row(tab, 2) == ["M", "E", "70L", "", "40"]
}

test "Undo brings back a deleted assignment, with its marks" {
  tab = open_small_class()
  tab.click("Edit Cells")
  tab.click("Delete")
  tab.click("Delete assignment")
  expect row(tab, 1) == ["2 dropped", "45", "80", ""]
  tab.press("ctrl+z")
  expect row(tab, 1) == ["2", "13 dropped", "45", "80", ""]
}

test "deleting an assignment asks first, unless it has no marks" {
  tab = open_small_class()
  tab.click("Edit Midterm")
  tab.click("Delete")
  expect tab.is_visible("Delete Midterm?") and tab.is_visible("2 marks will go too.")
  tab.press("escape")
  tab.click("Cancel")
  expect headings(tab).size == 5 and tab.is_disabled("Undo")
  tab.click("Edit Final")
  tab.click("Delete")
  expect headings(tab) == ["Pop", "Cells", "Genes", "Midterm"] and tab.count(css("dialog")) == 0
}

test "points are shown without needless zeros" {
  (typed, shown) = each(("7.50", "7.5"), ("0.01", "0.01"), ("100.0", "100"), ("10000", "10000"))
  tab = open_small_class()
  tab.click("Edit Pop")
  expect tab.value("Points possible") == "5"
  tab.type("Points possible", typed)
  tab.click("Save")
  expect tab.texts(css(".work small"))[0] == "/{shown}"
  tab.click(each("Edit Pop", "Add assignment"))
  expect tab.value("Points possible") == shown
}

test "points that are too many, too fine or could be misread aren't saved" {
  tab = open_small_class()
  change_assignment(tab, "Pop", "Points possible", each("7.555", "1,000", "1,5", "10000.01"))
  expect tab.is_visible("Edit assignment") and tab.texts(css(".work small"))[0] == "/5"
}

test "points may have the decimal mark of the teacher's language" {
  tab = open_blank_tab()
  tab.set_language("fr")
  tab.visit("/")
  change_assignment(tab, "Cells", "Points possible", "7,500")
  expect tab.is_visible("Edit assignment")
  tab.type("Points possible", "7,5")
  tab.click("Save")
  expect tab.texts(css(".work small"))[1] == "/7.5"
}
