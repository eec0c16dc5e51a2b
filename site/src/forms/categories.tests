import test_tabs { css, open_blank_tab, open_tab }
import ../helpers {
  add_assignment, add_labs, change_setting, count_missing_as, grades, missing_percents,
  open_small_class, row,
}

with test_tabs

test "weights that don't add up to 100 are scaled" {
  tab = open_small_class()
  tab.click("Weights and drops")
  tab.type("Weight of category 2", "40")
  expect tab.is_visible("The weights add up to 80%, so they'll be scaled to make 100%.")
  tab.type("Late penalty in category 2", "0")
  tab.click("Save")
  expect grades(tab) == ["82.7% B", "75.0% C", "–"]
}

test "a category that may drop everything still keeps a score" {
  tab = open_small_class()
  change_setting(tab, "Scores to drop in category 1", "9")
  expect row(tab, 1) == ["2 dropped", "13 dropped", "45", "80", ""]
}

test "a half-filled form isn't saved" {
  tab = open_small_class()
  tab.click("Weights and drops")
  tab.type("Scores to drop in category 1", "0")
  tab.type("Weight of category 2", each("", "101", "-1", "12.345"))
  tab.click("Save")
  tab.click("Cancel")
  expect grades(tab)[0] == "82.2% B" and tab.is_disabled("Undo")
}

test "a category can be added, and deleted while it has no assignments" {
  tab = open_small_class()
  tab.click("Weights and drops")
  tab.click("Add category")
  tab.type("Name of category 3", "Labs")
  tab.type("Weight of category 3", "12.5")
  tab.click("Save")
  expect tab.texts(css("#breakdown h3"))[2] == "Labs 12.5% –" and grades(tab)[0] == "82.2% B"
  tab.click("Weights and drops")
  expect tab.is_disabled("Delete category 1")
  tab.click("Delete category 3")
  tab.click("Save")
  expect tab.count(css("#breakdown h3")) == 2
}

test "saving keeps an assignment that another tab added meanwhile" {
  first = open_small_class()
  first.click("Weights and drops")
  second = open_tab("/")
  add_assignment(second, "Plants")
  first.click("Save")
  expect first.is_visible("Edit Plants")
}

test "renaming a category keeps a weight that another tab changed meanwhile" {
  first = open_small_class()
  first.click("Weights and drops")
  second = open_tab("/")
  change_setting(second, "Weight of category 2", "10")
  first.type("Name of category 1", "Checks")
  first.click("Save")
  expect first.texts(css(".band")) == ["Checks 40% · drop 1", "Exams 10%"]
}

test "it takes no pointer to learn why a category can't be deleted" {
  tab = open_small_class()
  tab.click("Weights and drops")
  expect tab.is_disabled("Delete category 1")
  expect tab.has_text(css("dialog"), "or delete its assignments first")
}

test "a weight is shown without needless zeros" {
  (typed, shown) = each(("30", "30"), ("12.50", "12.5"), ("0.05", "0.05"), ("100.0", "100"))
  tab = open_small_class()
  change_setting(tab, "Weight of category 1", typed)
  tab.click("Weights and drops")
  expect [tab.value("Weight of category 1"), tab.value("Weight of category 2")] == [shown, "60"]
}

test "a weight may have the decimal mark of the teacher's language" {
  tab = open_blank_tab()
  tab.set_language("fr")
  tab.visit("/")
  change_setting(tab, "Weight of category 1", "12,5")
  expect tab.texts(css(".band"))[0] == "Quizzes 12.5% · drop 1"
}

test "missing work counts as 0 in the sample, and in a new category" {
  expect missing_percents(open_tab("/")) == ["0", "0", "0", "0"]
  tab = open_small_class()
  count_missing_as(tab, 2, 100)
  add_labs(tab)
  expect missing_percents(tab) == ["0", "100", "0"]
}

test "missing work can only count as a whole percentage" {
  tab = open_small_class()
  tab.click("Weights and drops")
  tab.type("Missing counts as in category 1", "50")
  tab.type("Missing counts as in category 2", each("", "-1", "101", "12.5", "half"))
  tab.click("Save")
  tab.click("Cancel")
  expect missing_percents(tab) == ["0", "0"] and tab.is_disabled("Undo")
}

test "on a phone, each field has room, and is under its heading" {
  tab = open_tab("/")
  tab.resize(each(320, 390), 740)
  tab.click("Weights and drops")
  expect not tab.overflows_horizontally(css("dialog"))
  expect tab.bounding_box("Name of category 3").width > 150.0
  field = tab.bounding_box("Missing counts as in category 3")
  expect field.width > 44.0 and field.x == tab.bounding_box(css(".headings :last-child")).x
  tab.type("Missing counts as in category 3", "50")
  tab.click("Save")

  // A phone's grid has only the letters.
  expect grades(tab)[7] == "B-"
}
