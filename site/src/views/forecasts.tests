import test_tabs { css }
import ../helpers { open_small_class, select_student }

with test_tabs

const caution = "Forecasts count only"

test "a student with no grade has the caution in the panel, for its slider, and not on a report" {
  tab = open_small_class()
  select_student(tab, "Cy")
  expect tab.has_text(css("aside"), caution)
  tab.click("Progress report")
  expect not tab.has_text(css(".report"), caution)
}

test "the panel has the scores needed before the missing work, and a report has them after it" {
  tab = open_small_class()
  select_student(tab, "Ben")
  aim = "To reach C at 70.0%"
  expect tab.texts(css("aside section h3")) == [aim, aim, "Missing work"]
  tab.click("Progress report")
  expect tab.texts(css(".report section h3")) == ["Missing work", aim, aim]
}
