// A made-up class in the middle of its term, so that a first visit has something to try.
import ./book { Book, Place }
import ./course { Category }
import ./marks
import ./numbers { Possible }

// Each row has a mark for every assignment below, and "-" is ungraded.
const roster = """
  Amara Adeyemi:   4.5  20   42   9.5  21    8.5  10   30   15   37   -     38   58   -     81   -
  Mateo Alvarez:   3.5  15L  50   8.5  20    9    8.5  22   M    32   -     31   56   -     89   -
  Noor Bashir:     5    19   46   8.5  24    10   9.5  29   15   35   -     40   60   -     92   -
  Theo Brandt:     4    16   33   M    15    6.5  8.5  19   11   22L  -     26   56   -     72   -
  Mei Chen:        5    E    40   9    25    9    9    28   14   37L  -     37   57   -     88   -
  Yusuf Demir:     3.5  E    44   8.5  20    7L   7.5L 27   10   35   -     30   E    -     79   -
  Isla Donnelly:   2    13   45   9    -     7.5L 8.5  26   13L  36   -     37   53   -     92   -
  Zoë Fontaine:    5    19   42   7    -     9    8    25   15   35   -     35   M    -     87   -
  Priya Iyer:      5    20   44   8.5  -     9    10   29   14   40   -     35   59L  -     100  -
  Caleb Johnson:   3    15   38   6.5  -     5    E    E    8    25L  -     24   32   -     68   -
  Hana Kobayashi:  4    20   38   9    -     8.5  9    30   12   33   -     39L  E    -     84   -
  Leo Marchetti:   E    15   33   8.5  -     7.5  9.5  22   13   L    -     32   49   -     80   -
  Sofia Novak:     4    19   46   9    -     8.5  8    25   12   31   -     32   54   -     91   -
  Kwame Osei:      4.5  20   48   8.5  -     10   E    23   12   37   -     38   50   -     94   -
  Jun Park:        4.5  16   34   8.5  -     M    7.5  20   12   30   -     33   47   -     74   -
  Elena Petrova:   4.5  20   46   8    -     7.5  9    26   14   36   -     40   50   -     100  -
  Rafael Santos:   3    12   M    6.5  -     6L   E    17   11   M    -     20L  38   -     57   -
  Linh Tran:       4    18   44   8.5  -     9.5  10   30L  E    36L  -     40   59   -     91   -
  Owen Whitaker:   3.5  15   38   8    -     8    7    21   14   30   -     34   43   -     65   -
  Tala Yazzie:     4.5  20   45   9    -     8.5  9.5  28   12   37   -     29   55   -     82   -
  """

pub fn biology(id: Int) -> Book {
  var book = Book(id, "Biology (sample)")
  add(edit book, Category { id: 0, name: "Quizzes", weight: 20, drops: 1 }, [
    ("Lab safety", 5), ("Cells", 20), ("Genetics", 50), ("Enzymes", 10), ("Evolution", 25),
  ])
  add(edit book, Category { id: 0, name: "Homework", weight: 20, drops: 2, late_penalty: 10 }, [
    ("Reading 1", 10), ("Reading 2", 10), ("Cell model", 30), ("Punnett squares", 15),
    ("Field notes", 40), ("Food webs", 20),
  ])
  add(edit book, Category { id: 0, name: "Labs", weight: 25, late_penalty: 10 }, [
    ("Osmosis", 40), ("Fruit flies", 60), ("Pond life", 50),
  ])
  add(edit book, Category { id: 0, name: "Exams", weight: 35 }, [("Midterm", 100), ("Final", 150)])
  for row in roster.lines() { enroll(edit book, row) }

  book
}

fn add(edit book: Book, category: Category, assignments: [(Str, Possible)]) {
  category_id = book.add_category(category)
  for (name, possible) in assignments { book.add_assignment(category_id, name, possible) }
}

fn enroll(edit book: Book, row: Str) {
  (name, some(rest)) = row.cut(':') else panic("a row begins with a name")
  student_id = book.add_student(name)
  entries = rest.words().list()
  for at, work in book.assignments() {
    mark = marks.parse(entries[at].replace("-", "")) else panic("each entry is a mark")
    book.set_mark(Place { student_id, assignment_id: work.id }, mark)
  }
}

test "the sample's marks line up with its assignments" {
  book = biology(1)
  (isla, cells) = (book.students[6], book.assignments()[1])
  expect (book.students.size, book.assignments().size) == (20, 16)
  expect isla.name == "Isla Donnelly" and cells.name == "Cells"
  expect book.mark(Place { student_id: isla.id, assignment_id: cells.id }) == :scored(13)
}
