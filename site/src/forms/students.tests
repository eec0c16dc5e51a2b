import test_tabs { css, open_tab }
import ../helpers { grades, names, open_small_class, press_each, row, saved, sort_by }

with test_tabs

test "a pasted roster is added, and is ready for scores" {
  tab = open_small_class()
  tab.click("Add students")
  expect tab.is_disabled("Add 0 students")
  tab.type(css("textarea"), "Di\tAbara\n\nEd Young\n")
  tab.click("Add 2 students")
  press_each(tab, "3 enter")
  expect names(tab) == ["Ada", "Ben", "Cy", "Di Abara", "Ed Young"] and row(tab, 4)[0] == "3"
}

test "a student is renamed, unless the form is canceled" {
  tab = open_small_class()
  tab.click("Edit Cy")
  tab.type("Name", "Wrong")
  tab.press("escape")
  tab.click("Edit Cy")
  expect tab.value("Name") == "Cy"
  tab.type("Name", " Cyrus ")
  tab.press("enter")
  expect names(tab) == ["Ada", "Ben", "Cyrus"]
}

test "Undo brings back a removed student, with their marks" {
  tab = open_small_class()
  tab.press("up")
  tab.click("Edit Ben")
  tab.click("Remove")
  expect tab.is_visible("Remove Ben?") and tab.is_visible("4 marks will go too.")
  tab.click("Remove student")
  expect names(tab) == ["Ada", "Cy"] and tab.is_focused(css("#sheet"))
  tab.press("ctrl+z")
  expect row(tab, 2) == ["M dropped", "E", "40", "70L", ""] and grades(tab)[1] == "69.8% D"
}

test "removing a student asks about any kind of mark, and canceling changes nothing" {
  tab = open_small_class()
  press_each(tab, each("m", "e", "l", "0 enter", "4 l enter"))
  before = saved(tab)
  tab.click("Edit Cy")
  tab.click("Remove")
  expect tab.is_visible("1 mark will go too.")
  tab.press("escape")
  expect saved(tab) == before and tab.value("Name") == "Cy"
}

test "a student with no marks is removed without a question" {
  tab = open_small_class()
  tab.click("Edit Cy")
  tab.click("Remove")
  expect names(tab) == ["Ada", "Ben"] and tab.count(css("dialog")) == 0
}

test "a yes doesn't cover a mark that another tab adds meanwhile" {
  tab = open_small_class()
  tab.press("m")
  tab.click("Edit Cy")
  tab.click("Remove")
  open_tab("/").press("e")
  tab.click("Remove student")
  expect tab.is_visible("2 marks will go too.") and names(open_tab("/")).size == 3
  tab.click("Remove student")
  expect names(tab) == ["Ada", "Ben"]
}

test "the question goes if another tab removes its student" {
  tab = open_small_class()
  other = open_tab("/")
  for it in [tab, other] {
    it.press("up")
    it.click("Edit Ben")
    it.click("Remove")
  }

  other.click("Remove student")
  expect tab.count(css("dialog")) == 0 and names(tab) == ["Ada", "Cy"]
}

test "a yes doesn't reach another class that has the same ids" {
  tab = open_small_class()
  tab.press("up")
  tab.click("Edit Ben")
  tab.click("Remove")
  twin = saved(tab).replace(`"id":1,"name":"Biology"`, `"id":0,"name":"Twin"`)
  tab.store(:local, "gradebook", twin, is_heard: false)
  tab.click("Remove student")
  expect tab.is_visible("Twin") and saved(tab) == twin
}

test "a half-typed score goes to nobody else if another tab removes its student" {
  first = open_small_class()
  first.press("4")
  second = open_tab("/")
  second.click("Edit Cy")
  second.click("Remove")
  first.press("enter")
  expect names(first) == ["Ada", "Ben"] and row(first, 2)[0] == "M dropped"
}

test "a roster from a web page may have no-break spaces" {
  tab = open_small_class()
  tab.click("Add students")
  tab.type(css("textarea"), "Di\u{a0}Abara\n\u{a0}\n\u{3000}")
  tab.click("Add 1 student")
  sort_by(tab, :last_name)
  expect names(tab) == ["Di Abara", "Ada", "Ben", "Cy"]
}

test "the form is out of sight behind the question, and comes back as it was" {
  tab = open_small_class()
  tab.press("up")
  tab.click("Edit Ben")
  tab.type("Name", "Benji")
  tab.click("Remove")
  expect tab.is_visible("Remove Ben?") and not tab.is_visible(css("form h2"))
  tab.press("escape")
  expect tab.is_visible(css("form h2")) and tab.value("Name") == "Benji"
  expect tab.is_focused("Remove")
}
