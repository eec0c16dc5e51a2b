// Short ways for tests to write a course.
import ./course { Assignment, Category, Student }
import ./marks { Mark }
import ./numbers { Possible, Weight, WholePercent }

// Its assignments have ids that count up from `first_id`.
pub fn category(
  weight: Weight,
  sizes: [Possible],
  first_id: Int = 0,
  drops: Size = 0,
  late_penalty: WholePercent = 0,
  missing_percent: WholePercent = 0,
) -> Category {
  assignments = List.filled_by(sizes.size, at => Assignment {
    id: first_id + at,
    name: "Work {first_id + at}",
    possible: sizes[at],
  })

  Category {
    id: 1000 + first_id,
    name: "Category",
    weight,
    drops,
    late_penalty,
    missing_percent,
    assignments,
  }
}

// The marks are for the assignments with ids 0, 1, 2 and so on.
pub fn student(marks: [Mark]) -> Student {
  var made = Student { id: 2000, name: "Ada" }
  for id, mark in marks { made.set_mark(id, mark) }

  made
}
