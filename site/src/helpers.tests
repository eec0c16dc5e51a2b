// What the page tests share: a small class whose grades can be worked out by hand, ways to read the
// page, and the steps that a teacher takes.
import json
import test_tabs { BrowserTab, css, open_blank_tab }
import ./rules/book { Book, Place }
import ./rules/course { Category }
import ./rules/letters
import ./rules/marks { Mark }
import ./rules/shelf { Shelf }
import ./state/sorting { Order }

// Quizzes are 40% and drop one. Exams are 60%, and late ones lose a tenth.
//
//       Pop /5   Cells /20   Genes /50   Midterm /100   Final /100
// Ada     2         13          45            80
// Ben     M         E           40            70L
// Cy
fn small_class() -> Book {
  var book = Book(1, "Biology")
  book.set_scale(letters.plain)
  quizzes = book.add_category(Category { id: 0, name: "Quizzes", weight: 40, drops: 1 })
  exams = book.add_category(Category { id: 0, name: "Exams", weight: 60, late_penalty: 10 })
  book.add_assignment(quizzes, "Pop", 5)
  book.add_assignment(quizzes, "Cells", 20)
  book.add_assignment(quizzes, "Genes", 50)
  book.add_assignment(exams, "Midterm", 100)
  book.add_assignment(exams, "Final", 100)
  enroll(edit book, "Ada", [:scored(2), :scored(13), :scored(45), :scored(80)])
  enroll(edit book, "Ben", [:missing, :excused, :scored(40), :late(70)])
  enroll(edit book, "Cy", [])
  book
}

pub fn enroll(edit book: Book, name: Str, marks: [Mark]) {
  student_id = book.add_student(name)
  for at, mark in marks {
    book.set_mark(Place { student_id, assignment_id: book.assignments()[at].id }, mark)
  }
}

pub fn open_small_class() -> BrowserTab { open_class(small_class()) }

pub fn open_class(book: Book) -> BrowserTab {
  tab = open_blank_tab()
  tab.store(:local, "gradebook", json.encode(Shelf(book)))
  tab.visit("/")
  tab
}

// These read the page.

// The marks in a row, where the first row is 1.
pub fn row(tab: BrowserTab, number: Int) -> List<Text> {
  tab.texts(css("#sheet tbody tr:nth-child({number}) .mark"))
}

pub fn column(tab: BrowserTab, number: Int) -> List<Text> {
  List.filled_by(names(tab).size, line => row(tab, line + 1)[number - 1])
}

pub fn names(tab: BrowserTab) -> List<Text> { tab.texts(css("#sheet tbody .student")) }

pub fn grades(tab: BrowserTab) -> List<Text> { tab.texts(css("#sheet tbody .grade")) }

// Rows and columns count from 1 here too.
pub fn cell_at(row_number: Int, column_number: Int) -> Text {
  css("#cell-{row_number - 1}-{column_number - 1}")
}

pub fn current_cell(tab: BrowserTab) -> (Int, Int)? {
  id = try tab.attribute(css(".mark.current"), "id")
  [_, line, column] = id.split('-').list() else return none
  ((try line.to_int()) + 1, (try column.to_int()) + 1)
}

// What the line under the grid says of the current cell.
pub fn note(tab: BrowserTab) -> Text {
  [only] = tab.texts(css("#cell-note span")) else panic("the line under the grid has one note")
  only
}

// Every class, just as it's stored in the browser.
pub fn saved(tab: BrowserTab) -> Text {
  tab.stored(:local, "gradebook") else panic("a class has been stored")
}

// Whose reports the preview shows.
pub fn reported(tab: BrowserTab) -> List<Text> { tab.texts(css(".report h2")) }

pub fn comments(tab: BrowserTab) -> List<Text> { tab.texts(css(".comment p")) }

// These are a teacher's steps.

pub fn click_each(tab: BrowserTab, targets: [Text]) {
  for target in targets { tab.click(target) }
}

pub fn press_each(tab: BrowserTab, keys: Str) {
  for key in keys.words() { tab.press(key) }
}

pub fn select_student(tab: BrowserTab, name: Str) { tab.click(css("th", text: name)) }

// Pastes marks such as "4 M M 80" along a row, which leaves its student selected.
pub fn give(tab: BrowserTab, row_number: Int, marks: Str) {
  tab.click(cell_at(row_number, 1))
  tab.paste(css("#sheet"), marks.replace(" ", "\t"))
}

pub fn create_class(tab: BrowserTab, name: Str) {
  tab.click("New class")
  tab.type("Name", name)
  tab.click("Create")
}

pub fn add_students(tab: BrowserTab, added: [Text]) {
  tab.click("Add students")
  tab.paste(css("textarea"), added.join("\n"))
  tab.click("Add {added.size.with_noun("student", "students")}")
}

// What isn't given is as the form suggests, which is like the assignment at the cursor.
pub fn add_assignment(tab: BrowserTab, name: Str, points: Str? = none, category: Str? = none) {
  begin_assignment(tab, name)
  if points is some(it) { tab.type("Points possible", it) }
  if category is some(it) { tab.type("Category", it) }
  tab.click("Add")
}

// This leaves the form open.
pub fn begin_assignment(tab: BrowserTab, name: Str) {
  tab.click("Add assignment")
  tab.type("Name", name)
}

pub fn change_assignment(tab: BrowserTab, name: Str, label: Str, text: Str) {
  tab.click("Edit {name}")
  tab.type(label, text)
  tab.click("Save")
}

pub fn sort_by(tab: BrowserTab, order: Order) {
  tab.click("More")
  tab.click(match order {
    :last_name => "Sort by last name"
    :whole_name => "Sort by name, as written"
    :grade => "Sort by grade, lowest first"
  })
}

// The small class gets a third category, of 25%, with no assignments.
pub fn add_labs(tab: BrowserTab) {
  tab.click("Weights and drops")
  tab.click("Add category")
  tab.type("Name of category 3", "Labs")
  tab.type("Weight of category 3", "25")
  tab.click("Save")
}

pub fn change_setting(tab: BrowserTab, label: Str, text: Str) {
  tab.click("Weights and drops")
  tab.type(label, text)
  tab.click("Save")
}

// Quizzes are category 1, and Exams are category 2.
pub fn count_missing_as(tab: BrowserTab, category: Int, percent: Int) {
  change_setting(tab, "Missing counts as in category {category}", "{percent}")
}

// Opens the form to read what missing work counts as in each category.
pub fn missing_percents(tab: BrowserTab) -> List<Text> {
  tab.click("Weights and drops")
  count = tab.count(css("input[aria-label^='Missing counts as']"))
  values = List.filled_by(count, at => tab.value("Missing counts as in category {at + 1}"))
  tab.click("Cancel")
  values
}

pub fn open_report(tab: BrowserTab, name: Str) {
  select_student(tab, name)
  tab.click("Progress report")
}

pub fn choose_reports(tab: BrowserTab, choice: Str) { tab.type("Reports for", choice) }

// The student's report has to be in the preview.
pub fn write_comment(tab: BrowserTab, name: Str, text: Str) {
  tab.click(css("button[aria-label$='comment for {name}']"))
  tab.type("Comment", text)
  tab.click("Save")
}
