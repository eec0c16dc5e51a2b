import test_tabs { BrowserTab, css, open_blank_tab, open_tab, wait }
import ../helpers {
  add_labs, change_setting, choose_reports, click_each, count_missing_as, give, open_report,
  open_small_class, reported, write_comment,
}

with test_tabs

fn rows(tab: BrowserTab) -> List<Text> { tab.texts(css(".report tbody tr")) }

fn forecasts(tab: BrowserTab) -> List<Text> {
  tab.texts(css(".report .missing-list li, .report .goal h3, .report .goal strong"))
}

test "a report says in words how each assignment counts" {
  tab = open_small_class()
  open_report(tab, "Ben")
  expect tab.texts(css(".report h2, .report header p, .report .scale")) == [
    "Ben",
    "Progress report · Biology · March 1, 2027",
    "Course grade so far 69.8% D",
    "Letter scale: A from 90.0%, B from 80.0%, C from 70.0%, D from 60.0%, and F below that.",
  ]
  expect rows(tab) == [
    "Quizzes (weight 40%, 1 drop allowed) 40 of 50 points, 80.0%",
    "Pop 0 5 Missing. Dropped, so it doesn't count.",
    "Cells – 20 Excused, so it doesn't count.",
    "Genes 40 50",
    "Exams (weight 60%, no drops allowed) 63 of 100 points, 63.0%",
    "Midterm 70 100 Late: 70 before the 10% penalty, 63 after.",
    "Final – 100 Not graded yet.",
  ]
  expect forecasts(tab)
    == ["Pop 77.8% C", "To reach C at 70.0%", "64%", "To reach C at 70.0%", "64%"]
  expect tab.has_text(css(".report"), "only the assignments added so far")
}

test "late work may have no penalty or no score, and a category no weight" {
  tab = open_small_class()
  change_setting(tab, "Weight of category 1", "0")
  give(tab, 3, "1L L 45")
  open_report(tab, "Cy")
  expect rows(tab)[..3] == [
    "Quizzes (weight 0%, 1 drop allowed) 45 of 50 points, 90.0%. "
      + "With no weight, it's left out of the grade.",
    "Pop 1 5 Late, with nothing taken off. Dropped, so it doesn't count.",
    "Cells – 20 Late, and not graded yet.",
  ]
}

test "a report gives a late penalty, and doesn't point out extra credit" {
  tab = open_small_class()
  give(tab, 1, "2 13 45 80 110L")
  open_report(tab, "Ada")
  expect rows(tab).last() == "Final 110 100 Late: 110 before the 10% penalty, 99 after."
}

test "a student with nothing graded has no grade, and no forecast" {
  tab = open_small_class()
  open_report(tab, "Cy")
  expect tab.texts(css(".course-grade")) == ["No grade yet"] and forecasts(tab) == []
  expect rows(tab)[0].ends_with("Nothing counts yet, so it's left out of the grade.")
}

test "a report promises nothing while a category has no assignments" {
  tab = open_small_class()
  give(tab, 3, each("5 20 M 80", "5 20 M 95", " 20 50 80 80"))
  open_report(tab, "Cy")
  promises = ["safe", "the last assignment"]
  expect promises.any(it => tab.has_text(css(".report"), it))
  add_labs(open_tab("/"))
  expect not promises.any(it => tab.has_text(css(".report"), it))
  expect rows(tab).last()
    == "Labs (weight 25%, no drops allowed) No assignments yet, so it's left out of the grade."
  expect tab.has_text(css(".report .goal"), "Labs (25%) has no assignments yet, so it's left out.")
}

test "the sample's reports say what the missing work is worth" {
  tab = open_tab("/")
  open_report(tab, "Zoë Fontaine")
  expect tab.texts(css(".course-grade b")) == ["75.2% C"]
  expect forecasts(tab)
    == ["Fruit flies 88.7% B+", "To reach C+ at 77.0%", "82%", "To reach C+ at 77.0%", "63%"]
  tab.press("escape")
  open_report(tab, "Rafael Santos")
  expect forecasts(tab)[..3]
    == ["Genetics 65.4% D", "Field notes 63.3% D", "Both together 69.3% D+"]
}

test "the date is the teacher's own, and changes at midnight" {
  tab = open_blank_tab()
  tab.set_time_zone("Pacific/Honolulu")
  tab.visit("/")
  tab.click("Progress report")
  expect tab.has_text(css(".report header"), "February 28, 2027")
  wait(1h)
  expect tab.has_text(css(".report header"), "March 1, 2027")
}

test "a report stays the same whatever becomes of the other students" {
  tab = open_small_class()
  open_report(tab, "Ben")
  before = tab.screen()
  other = open_tab("/")
  always(
    () => tab.screen() == before,
    () => {
      give(other, 1, "M M M 5 5L")
      other.click("Progress report")
      write_comment(other, "Ada", "See me.")
      click_each(other, ["Close", "Edit Ada"])
      other.type("Name", "Ben")
      click_each(other, ["Save", "Edit Ben", "Remove", "Remove student"])
    },
  )
  give(other, 1, "5")
  expect tab.screen() != before
}

test "a report says what missing work counts as, and doesn't call it a zero" {
  tab = open_small_class()
  give(tab, 1, "2 13 45 80 M")
  count_missing_as(tab, 2, 50)
  open_report(tab, "Ada")
  expect rows(tab)[0] == "Quizzes (weight 40%, 1 drop allowed) 47 of 55 points, 85.5%"
  expect rows(tab)[4..] == [
    "Exams (weight 60%, no drops allowed, missing work counts as 50%) 130 of 200 points, 65.0%",
    "Midterm 80 100",
    "Final 50 100 Missing, which counts as 50.",
  ]
  expect tab.texts(css(".course-grade b")) == ["73.2% C"]
  expect forecasts(tab) == ["Final 85.2% B", "To reach B at 80.0%", "81%"]
  expect not tab.has_text(css(".report"), "zero")
  choose_reports(tab, "Those with missing work")
  expect reported(tab) == ["Ada", "Ben"]
  count_missing_as(open_tab("/"), 2, 0)
  expect tab.texts(css(".method")).all(it => it.contains("Missing work is a zero"))
}

test "each M on a report goes by its own category, and doesn't count if it's dropped" {
  tab = open_small_class()
  give(tab, 2, "M E 40 M")
  count_missing_as(tab, 1, 33)
  open_report(tab, "Ben")
  expect rows(tab)[1]
    == "Pop 1.65 5 Missing, which would count as 1.65. Dropped, so it doesn't count."
  expect rows(tab)[5] == "Midterm 0 100 Missing."
}

test "in the sample, half marks for a missing lab take Zoë to a B-" {
  tab = open_tab("/")
  count_missing_as(tab, 3, 50)
  open_report(tab, "Zoë Fontaine")
  expect tab.texts(css(".course-grade b")) == ["82.7% B-"]
  expect rows(tab)
    .has("Labs (weight 25%, no drops allowed, missing work counts as 50%) 65 of 100 points, 65.0%")
  expect forecasts(tab)[0] == "Fruit flies 88.7% B+"
}

test "a report gives a lifted score as it was typed, and says what it counts as" {
  tab = open_small_class()
  give(tab, 1, "2 1 45 52L 30")
  for category in [1, 2] { count_missing_as(tab, category, 50) }
  open_report(tab, "Ada")
  expect rows(tab)[1..] == [
    "Pop 2 5 It counts as 2.5, the minimum.",
    "Cells 1 20 It would count as 10, the minimum. Dropped, so it doesn't count.",
    "Genes 45 50",
    "Exams (weight 60%, no drops allowed, missing work counts as 50%) 100 of 200 points, 50.0%",
    "Midterm 52 100 Late: 52 before the 10% penalty, 46.8 after. It counts as 50, the minimum.",
    "Final 30 100 It counts as 50, the minimum.",
  ]
  expect tab.has_text(css(".method"), "no score counts for less than it would if missing.")
}
