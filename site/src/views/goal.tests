import test_tabs { BrowserTab, css }
import ../helpers {
  add_assignment, add_labs, cell_at, change_assignment, change_setting, count_missing_as, enroll,
  give, grades, open_class, open_small_class, press_each, select_student,
}
import ../rules/book { Book }
import ../rules/course { Category }
import ../rules/marks { Mark }
import ../rules/letters

with test_tabs

fn goal(tab: BrowserTab) -> List<Text> { tab.texts(css("#goal h3, #goal p, #goal li")) }

const at_zero = "With missing work left at zero:"
const not_handed_in = "With missing work not handed in:"
const handed_in = "With missing work handed in late:"
const only_missing = "With missing work left at zero, nothing that counts is waiting for a score."

test "selecting a student shows the score that they need" {
  tab = open_small_class()
  select_student(tab, "Ben")
  expect tab.texts(css(".seal, aside h2, #standing"))
    == ["D", "Ben", "69.8% in the course · 1 missing"]

  // Ben has 32 from quizzes and 18.9 from the midterm, and the final is worth 30.
  expect goal(tab) == [
    "To reach C at 70.0%",
    at_zero,
    "64% on the last assignment",
    "Final 64/100",
    "Keeping the D takes 31%.",
    "To reach C at 70.0%",
    handed_in,
    "64% on each of the 2 assignments missing or left",
    "Pop 3.2/5",
    "Final 64/100",
  ]
}

test "the score that's shown earns the letter, and a point less doesn't" {
  tab = open_small_class()
  tab.click(cell_at(2, 5))
  press_each(tab, "6 4 tab")
  expect grades(tab)[1] == "70.1% C"
  press_each(tab, "6 3 tab")
  expect grades(tab)[1] == "69.8% D"
  expect goal(tab)[0] == only_missing
  press_each(tab, "home 0 tab")
  expect goal(tab) == ["No work remains that could change this grade."]
}

test "a letter that full marks wouldn't earn is out of reach" {
  tab = open_small_class()
  select_student(tab, "Ada")
  expect goal(tab) == [
    "To reach A at 90.0%",
    "Out of reach",
    "Full marks on the remaining work would make 88.2%.",
    "Keeping the B takes 73%.",
  ]
}

test "a student with the top letter is shown how to keep it" {
  tab = open_small_class()
  expect tab.is_visible("No grade yet") and goal(tab) == []
  tab.click(cell_at(3, 4))
  press_each(tab, "1 0 0 enter")

  // The midterm gives Cy 30, and 86% of the other 70 is just over 60.
  expect goal(tab) == [
    "To keep A at 90.0%",
    "86% on each of the 4 assignments left",
    "Pop 4.3/5",
    "Cells 17.2/20",
    "Genes 43/50",
    "Final 86/100",
    "There's no higher letter.",
  ]
}

test "a failing student is shown how to pass" {
  tab = open_small_class()
  tab.click(cell_at(3, 4))
  tab.press("m")
  expect goal(tab)[..3] == ["To reach D at 60.0%", at_zero, "86% on each of the 4 assignments left"]
}

test "a letter that a zero wouldn't lose is safe" {
  tab = open_small_class()
  tab.click(cell_at(1, 5))
  press_each(tab, "8 0 tab home delete")

  // A zero on Pop would be dropped, which leaves Ada at 81.1%.
  expect goal(tab).last() == "The B is safe, even with zeros on what's left."
}

test "a letter that a zero would only just lose isn't called safe" {
  tab = open_small_class()
  change_assignment(tab, "Final", "Points possible", "10")
  tab.click(cell_at(1, 4))
  press_each(tab, "8 3 . 9 tab")

  // With a zero, Ada would have 40% of 47/55 and 60% of 83.9/110, which is 79.9%.
  expect goal(tab).last() == "Keeping the B takes 1%."
}

test "a letter that a late penalty is sure to cost can't be kept" {
  tab = open_small_class()
  change_setting(tab, "Late penalty in category 2", "50")
  tab.click(cell_at(1, 5))
  tab.press("l")

  // Ada's exams can now make at most 130/200.
  expect goal(tab)[2..]
    == ["Full marks on the remaining work would make 73.2%.", "Even that wouldn't keep the B."]
}

test "a letter that the next assignment could lose isn't safe whatever happens" {
  tab = open_small_class()
  tab.click(cell_at(1, 5))
  press_each(tab, "8 0 tab home delete")
  promise = goal(tab).join(" ")
  add_assignment(tab, "Essay", points: "100", category: "Exams")
  tab.press("m")
  expect grades(tab)[0] == "68.0% D" and not promise.contains("whatever happens")
}

test "every forecast says what it takes for granted" {
  tab = open_small_class()
  tab.click(cell_at(each(1, 3), 4))
  press_each(tab, each("delete", "m", "e", "delete l", "7 0 l tab", "1 0 0 tab", "4 0 0 tab"))
  expect tab.is_visible(css("#what-if"))
  expect tab.has_text(css("aside"), "only the assignments added so far")
  expect tab.has_text(css("aside"), "late or excused")
}

// Homework is 40%, and has three assignments out of 20. The others have none yet.
fn early_class(others: [Category], drops: Size = 1) -> Book {
  var book = Book(1, "History")
  book.set_scale(letters.plain)
  homework = book.add_category(Category { id: 0, name: "Homework", weight: 40, drops })
  for week in 1..=3 { book.add_assignment(homework, "Week {week}", 20) }
  for category in others { book.add_category(category) }
  enroll(edit book, "Di", [:scored(17), :scored(17)])
  enroll(edit book, "Ed", [:scored(17), :scored(17), :scored(17)])
  enroll(edit book, "Flo", [:scored(16), :scored(16)])
  book
}

const exams = Category { id: 0, name: "Exams", weight: 60 }
const exams_are_left_out = "Exams (60%) has no assignments yet, so it's left out."

test "no letter is promised while most of the course has no assignments" {
  tab = open_class(early_class([exams]))
  expect grades(tab)[0] == "85.0% B"
  expect goal(tab) == [
    "To reach A at 90.0%",
    "95% on the one assignment left so far",
    "Week 3 19/20",
    "Keeping the B takes 0% on the work added so far.",
    exams_are_left_out,
  ]
  select_student(tab, "Ed")
  expect goal(tab) == ["Nothing that counts is waiting for a score yet.", exams_are_left_out]
}

test "nor is a letter ruled out" {
  tab = open_class(early_class([exams], drops: 0))
  select_student(tab, "Flo")
  expect goal(tab) == [
    "To reach A at 90.0%",
    "Not in reach yet",
    "Full marks on the remaining work would make 86.7%.",
    "Keeping the B takes 80%.",
    exams_are_left_out,
  ]
}

test "a category is no longer left out once it has an assignment" {
  tab = open_class(early_class([exams]))
  add_assignment(tab, "Final", points: "100", category: "Exams")
  expect goal(tab)[1] == "92% on each of the 2 assignments left"
  expect not tab.has_text(css("#goal"), "left out")
}

test "an empty category that has no weight doesn't stop a letter being safe" {
  tab = open_class(early_class([Category { ..exams, weight: 0 }]))
  expect goal(tab) == [
    "To reach A at 90.0%",
    "95% on the last assignment",
    "Week 3 19/20",
    "The B is safe, even with zeros on what's left.",
  ]
}

test "whatever the answer, it names each empty category that has weight, and isn't final" {
  labs = Category { id: 0, name: "Labs", weight: 0.01 }
  practice = Category { id: 0, name: "Practice", weight: 0 }
  var book = early_class([exams, practice, labs], drops: each(0, 1, 2))
  for first in [Mark.missing, :scored(13), :scored(17), :scored(20), :scored(60)] {
    for graded in 1..=3 { enroll(edit book, "Gus", List.filled(graded, first)) }
  }

  tab = open_class(book)
  for line in 1..=book.students.size {
    tab.click(cell_at(line, 1))
    expect goal(tab).filter(it => it.contains("left out"))
      == [exams_are_left_out, "Labs (0.01%) has no assignments yet, so it's left out."]
    for promise in ["safe", "the last assignment", "No work remains", "Out of reach"] {
      expect not tab.has_text(css("#goal"), promise)
    }
  }
}

fn answers(tab: BrowserTab) -> List<Text> { tab.texts(css("#goal strong")) }

test "handing in missing work lowers the score needed, and a percent less falls short" {
  tab = open_small_class()
  give(tab, 3, "4 M M 80")
  expect goal(tab) == [
    "To reach D at 60.0%",
    at_zero,
    "99% on the last assignment",
    "Final 99/100",
    "To reach D at 60.0%",
    handed_in,
    "48% on each of the 3 assignments missing or left",
    "Cells 9.6/20",
    "Genes 24/50",
    "Final 48/100",
  ]
  give(tab, 3, "4 9.6L 24L 80 48")
  expect grades(tab)[2] == "60.2% D"
  give(tab, 3, "4 9.4L 23.5L 80 47")
  expect grades(tab)[2] == "59.5% F"
}

test "missing work is still work to do, and its score allows for the penalty" {
  tab = open_small_class()
  give(tab, 1, "2 13 45 80 M")
  expect goal(tab) == [
    only_missing,
    "To reach D at 60.0%",
    handed_in,
    "7% on the missing assignment",
    "Final 7/100",
  ]
  press_each(tab, "end 7 l enter")
  expect grades(tab)[0] == "60.1% D"
}

test "if full marks on it fall short, that isn't final while a category has no assignments" {
  tab = open_small_class()
  give(tab, 1, "2 13 45 80 M")
  change_setting(tab, "Late penalty in category 2", "100")
  best = "Full marks on the missing and remaining work would make 58.2%."
  expect goal(tab)[2..] == [handed_in, "Out of reach", best]
  add_labs(tab)
  expect goal(tab)[2..]
    == [handed_in, "Not in reach yet", best, "Labs (25%) has no assignments yet, so it's left out."]
}

test "there's a second score needed even if it's the same, but not at the top letter" {
  tab = open_small_class()
  give(tab, 3, "5 20 M 80")
  expect answers(tab) == ["87%", "87%"]
  give(tab, 3, "5 20 M 95")
  expect goal(tab)[..2] == ["To keep A at 90.0%", at_zero] and answers(tab) == ["72%"]
  give(tab, 3, "5 20 M 95 95")
  expect goal(tab) == [only_missing]
}

test "missing work that has no weight brings no second score needed" {
  tab = open_small_class()
  change_setting(tab, "Weight of category 1", "0")
  tab.press("up")
  expect goal(tab) == [
    "To reach C at 70.0%",
    "77% on the last assignment",
    "Final 77/100",
    "Keeping the D takes 57%.",
  ]
}

test "missing work that counts for something isn't said to be left at zero" {
  tab = open_small_class()
  give(tab, 3, "M 12 40 80")
  count_missing_as(tab, 1, 40)
  expect goal(tab)[..4]
    == ["To reach B at 80.0%", not_handed_in, "85% on the last assignment", "Final 85/100"]
  give(tab, 3, "M 12 40 80 85")
  expect grades(tab)[2] == "80.0% B"
  give(tab, 3, "M 12 40 80 84")
  expect grades(tab)[2] == "79.7% C"
}

test "the second score needed takes the place of what the M counted as" {
  tab = open_small_class()
  give(tab, 1, "2 13 45 80 M")
  count_missing_as(tab, 2, 50)
  expect goal(tab) == [
    "With missing work not handed in, nothing that counts is waiting for a score.",
    "To reach B at 80.0%",
    handed_in,
    "81% on the missing assignment",
    "Final 81/100",
  ]
  press_each(tab, "end 8 1 l tab")
  expect grades(tab)[0] == "80.1% B"
  press_each(tab, "8 0 l tab")
  expect grades(tab)[0] == "79.8% C"
}

test "the label goes by the student's own Ms, even those that are dropped or have no weight" {
  tab = open_small_class()
  count_missing_as(tab, 2, 50)
  select_student(tab, "Ben")
  expect goal(tab)[..3] == ["To reach C at 70.0%", at_zero, "64% on the last assignment"]
  give(tab, 2, "M E 40 M")
  expect goal(tab)[1] == not_handed_in
  count_missing_as(tab, 2, 0)
  expect goal(tab)[1] == at_zero
  count_missing_as(tab, 1, 1)
  expect goal(tab)[1] == not_handed_in
  change_setting(tab, "Weight of category 1", "0")
  expect goal(tab)[1] == not_handed_in
}

test "a safe letter isn't lost by handing in missing work" {
  tab = open_small_class()
  count_missing_as(tab, 2, 50)
  tab.click(cell_at(1, 1))
  tab.press("delete")
  give(tab, 1, " 20 50 M 70")
  expect grades(tab)[0] == "76.0% C"
  expect goal(tab).has("The C is safe, even with zeros on what's left.")
  give(tab, 1, " 20 50 20L 70")
  expect grades(tab)[0] == "76.0% C"
}

test "a letter that only lifted zeros would keep isn't called safe" {
  tab = open_small_class()
  count_missing_as(tab, 2, 100)
  give(tab, 3, "3")
  expect grades(tab)[2] == "60.0% D"
  expect goal(tab).last()
    == "Keeping the D takes 0%, if none of what's left is excused or stays ungraded."
  give(tab, 3, "3 0 0 0 0")
  expect grades(tab)[2] == "64.8% D"
  give(tab, 3, "3 0 0 E E")
  expect grades(tab)[2] == "12.0% F"
}

test "a score needed allows for the floor, and 0% is only so far while a category is left out" {
  tab = open_small_class()
  count_missing_as(tab, 2, 100)
  give(tab, 3, "5")
  expect goal(tab)[..2] == ["To keep A at 90.0%", "69% on each of the 4 assignments left"]
  give(tab, 3, "3")
  add_labs(tab)
  expect goal(tab)[goal(tab).size - 2..] == [
    "Keeping the D takes 0% on the work added so far.",
    "Labs (25%) has no assignments yet, so it's left out.",
  ]
}
