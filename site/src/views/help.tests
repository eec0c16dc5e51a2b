import test_tabs { css }
import ../helpers { count_missing_as, open_small_class }

with test_tabs

test "the help doesn't call missing work a zero" {
  tab = open_small_class()
  count_missing_as(tab, 2, 50)
  tab.click("Help")
  expect tab.has_text(css("dialog"), "Missing work counts as a percentage of its points.")
  expect not tab.has_text(css("dialog"), "zero")
}

test "the help and the form explain the floor" {
  tab = open_small_class()
  tab.click(each("Help", "Weights and drops"))
  expect tab.has_text(
    css("dialog"),
    "floor too: no score counts for less, even after a late penalty.",
  )
}
