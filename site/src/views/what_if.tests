import test_tabs { css }
import ../helpers { give, open_small_class, row, select_student }

with test_tabs

test "the slider tries a score without entering it" {
  tab = open_small_class()
  select_student(tab, "Ben")
  expect tab.texts(css("#what-if")) == ["With 64% on what's left: 70.1% C"]
  tab.type("Score on the remaining work", "100")
  expect tab.texts(css("#what-if")) == ["With 100% on what's left: 80.9% B"]
  expect row(tab, 2)[4] == ""
}

test "the slider starts over for another student" {
  tab = open_small_class()
  tab.type("Score on the remaining work", "5")
  select_student(tab, "Ben")
  expect tab.value("Score on the remaining work") == "64"
}

test "the chart draws that student's grades over the letters" {
  tab = open_small_class()
  select_student(tab, "Ben")
  tab.type("Score on the remaining work", "50")

  // Ben could end on 50.9 to 80.9, so the plot's 120 units run from 82.9 down to 48.9.
  points = (tab.attribute(css("aside polyline"), "points") else "").words().list()
  expect [points[0], points[50], points[100]] == ["0,112.9", "130,60.0", "260,7.1"]
  expect tab.count(css("aside circle[cx='130'][cy='60']")) == 1
  expect tab.texts(css("aside svg text")) == ["B", "80.0", "C", "70.0", "D", "60.0", "F"]
  expect tab.attribute(css("[data-letter=D] rect"), "y")?.first_bytes(4) == "45.5"
}

test "the slider starts at the score needed, or at 100% if there's none" {
  tab = open_small_class()
  select_student(tab, "Ada")
  expect tab.texts(css("#what-if")) == ["With 100% on what's left: 88.2% B"]
  select_student(tab, "Cy")
  expect tab.texts(css("#what-if")) == ["With 100% on what's left: 100.0% A"]

  // Cy now has the top letter, so it's the score that keeps it.
  give(tab, 3, "   100")
  expect tab.texts(css("#what-if")) == ["With 86% on what's left: 90.2% A"]
}
