// Writes a class as a spreadsheet.
import csv
import ./book { Book }
import ./course { Student }
import ./grading
import ./numbers { Percent, short }

// Without this, Excel garbles accented names.
const byte_order_mark = "\u{feff}"

pub fn to_csv(class: Book) -> Text {
  // The first and last columns hold names, which a spreadsheet mustn't take for numbers or dates.
  figures = List.filled(headings(class).size - 2, csv.ColumnFormat.general)
  var writer = csv.Writer.for_people(',', [csv.ColumnFormat.words] + figures + [:words])
  writer.write_row(headings(class))
  for student in class.students { writer.write_row(row_for(class, student)) }

  byte_order_mark + writer.take_text()
}

fn headings(class: Book) -> List<Text> {
  var row: List<Text> = ["Student", "Grade", "Letter"]
  for category in class.categories { row.push("{category.name} ({short(category.weight)}%)") }
  for work in class.assignments() { row.push("{work.name} /{short(work.possible)}") }
  row + ["Dropped"]
}

fn row_for(class: Book, student: Student) -> List<Text> {
  report = grading.report(class.categories, student)
  letter = report.percent.map(percent => class.scale.name_for(percent)) else ""
  var row: List<Text> = [student.name, cell_for(report.percent), letter]
  for grade in report.categories { row.push(cell_for(grading.percent_of(grade.total))) }
  for work in class.assignments() { row.push(student.mark(work.id).text()) }
  row + [report.dropped().map(work => work.name).join("; ")]
}

fn cell_for(percent: Percent?) -> Text { percent.map(it => "{it}") else "" }
