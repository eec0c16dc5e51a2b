import test_tabs
import ../helpers { grades, open_small_class }

with test_tabs

test "the letters follow the scale, whose cutoffs have to be in order" {
  tab = open_small_class()
  tab.click("More")
  tab.click("Letter scale…")
  tab.click("Plus and minus")
  tab.type("Lowest C-", each("73", ""))
  expect tab.is_disabled("Save")
  tab.type("Lowest C-", "69.8")
  tab.click("Save")
  expect grades(tab) == ["82.2% B-", "69.8% C-", "–"]
}
