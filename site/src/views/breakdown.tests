import test_tabs { BrowserTab, css }
import ../helpers { open_small_class, select_student }

with test_tabs

fn lines(tab: BrowserTab) -> List<Text> { tab.texts(css("#breakdown h3, #breakdown p")) }

test "a drop that isn't the lowest percentage is explained" {
  tab = open_small_class()
  select_student(tab, "Ada")
  expect lines(tab) == [
    "Quizzes 40% 85.5%",
    "47 of 55 points, after dropping Cells",
    "Dropping the lowest by percentage (Pop) would give only 82.9%.",
    "Exams 60% 80.0%",
    "80 of 100 points",
  ]
  expect tab.count(css("li:first-child .meter [style*='85%']")) == 1
}

test "an ordinary drop needs no explaining, and a late penalty is in the points" {
  tab = open_small_class()
  select_student(tab, "Ben")
  expect lines(tab) == [
    "Quizzes 40% 80.0%",
    "40 of 50 points, after dropping Pop",
    "Exams 60% 63.0%",
    "63 of 100 points",
  ]
}

test "a category with nothing graded says so" {
  expect lines(open_small_class())[..2]
    == ["Quizzes 40% –", "Nothing counts yet, so it's left out of the grade."]
}
