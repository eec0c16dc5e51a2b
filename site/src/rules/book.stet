// One class's gradebook. Its parts are found by id, and a change to one that has gone does nothing,
// since another tab may have removed it.
import json { Json }
import locale
import ./course { Assignment, Category, Student }
import ./grading
import ./letters { Scale }
import ./marks { Mark }
import ./numbers { Possible }

pub type Book {
  pub key id: Int,
  pub name: Text,
  pub readonly categories: List<Category> = [],
  pub readonly students: List<Student> = [],
  pub scale: Scale = letters.plus_and_minus,
  next_id: Int = 1,
}
  // No two parts share an id, and the next id is free. Saved data is tested for this as it's read.
  claim @next_id > 0 and are_given_out(@categories, @students, @next_id)
  // allow(slow-guard): a class has a few hundred parts, and reading its marks takes far longer.
  claim students_differ(@students)
    and categories_differ(@categories)
    and assignments_differ(@categories)
    and kinds_differ(@categories, @students)

// A backup file holds one of these.
pub Book is Json { is_saved = true }

// A cell of the gradebook, which stays the same however the rows and columns move.
pub data Place { student_id: Int, assignment_id: Int }

pub fn Book.new(id: Int, name: Str) -> Book { Book { id, name } }

pub fn Book.assignments(self) -> List<Assignment> {
  @categories.flat_map(category => category.assignments)
}

pub fn Book.category_of(self, assignment_id: Int) -> Category? {
  @categories.first_where(category => category.assignments.any(work => work.id == assignment_id))
}

pub fn Book.mark(self, place: Place) -> Mark {
  student = @students.first_where(it => it.id == place.student_id) else return :ungraded
  student.mark(place.assignment_id)
}

pub fn Book.set_mark(edit self, place: Place, mark: Mark) {
  if @category_of(place.assignment_id) is none { return }
  if edit @students.first_where(it => it.id == place.student_id) is some(student) {
    student.set_mark(place.assignment_id, mark)
  }
}

// The first of this gradebook's cells that has a different mark in the other.
pub fn Book.first_difference(self, other: Book) -> Place? {
  for work in @assignments() {
    for student in @students {
      place = Place { student_id: student.id, assignment_id: work.id }
      if student.mark(work.id) != other.mark(place) { return place }
    }
  }

  none
}

pub fn Book.add_student(edit self, name: Str) -> ignorable Int {
  id = @new_id()
  @students.push(Student { id, name })
  id
}

pub fn Book.rename_student(edit self, id: Int, name: Str) {
  if edit @students.first_where(it => it.id == id) is some(student) { student.name = name }
}

pub fn Book.remove_student(edit self, id: Int) { @students.retain(it => it.id != id) }

pub fn Book.sort_by_name(edit self, spelling: fn(Str) -> Text) {
  locale.sort_by(edit @students, it => spelling(it.name))
}

// The lowest comes first, and those with no grade come last.
pub fn Book.sort_by_grade(edit self) {
  @students.sort_by(it => grading.report(@categories, it).percent?.units else Int.max_value())
}

// Adds a category with these settings, a new id and no assignments.
pub fn Book.add_category(edit self, settings: Category) -> ignorable Int {
  id = @new_id()
  @categories.push(Category { ..settings, id, assignments: [] })
  id
}

// Gives these settings to the category with this id, which keeps its assignments, or else adds it.
pub fn Book.put_category(edit self, settings: Category) {
  if edit @categories.first_where(it => it.id == settings.id) is some(category) {
    category = Category { ..settings, assignments: category.assignments }
  } else {
    @add_category(settings)
  }
}

pub fn Book.remove_empty_category(edit self, id: Int) {
  @categories.retain(category => category.id != id or not category.assignments.is_empty())
}

// Returns the assignment's id, or none if there's no such category.
pub fn Book.add_assignment(
  edit self,
  category_id: Int,
  name: Str,
  possible: Possible,
) -> ignorable Int? {
  at = try @categories.find_where(category => category.id == category_id)
  id = @new_id()
  @categories[at].assignments.push(Assignment { id, name, possible })
  id
}

// Replaces the assignment that has this one's id. If it's in another category, it moves.
pub fn Book.update_assignment(edit self, category_id: Int, work: Assignment) {
  to = @categories.find_where(category => category.id == category_id) else return
  if @categories[to].assignments.find_where(it => it.id == work.id) is some(at) {
    @categories[to].assignments[at] = work
  } else if @category_of(work.id) is not none {
    @unlist(work.id)
    @categories[to].assignments.push(work)
  }
}

pub fn Book.remove_assignment(edit self, id: Int) {
  @unlist(id)
  for edit student in @students { student.set_mark(id, :ungraded) }
}

fn Book.unlist(edit self, assignment_id: Int) {
  claim @categories.size == old @categories.size
  claim every category in @categories {
    every work in category.assignments { work.id != assignment_id }
  }

  for edit category in @categories { category.assignments.retain(it => it.id != assignment_id) }
}

fn Book.new_id(edit self) -> Int {
  @next_id += 1
  @next_id - 1
}

// What it means for the ids to be sound.

spec fn are_given_out(categories: [Category], students: [Student], next_id: Int) -> Bool {
  (every student in students { 0 < student.id < next_id }) and every category in categories {
    0 < category.id < next_id and every work in category.assignments { 0 < work.id < next_id }
  }
}

spec fn students_differ(students: [Student]) -> Bool {
  every i, one in students {
    every j, other in students { i == j or one.id != other.id }
  }
}

spec fn categories_differ(categories: [Category]) -> Bool {
  every i, one in categories {
    every j, other in categories { i == j or one.id != other.id }
  }
}

spec fn assignments_differ(categories: [Category]) -> Bool {
  every a, first in categories {
    every b, second in categories {
      every i, one in first.assignments {
        every j, other in second.assignments { (a == b and i == j) or one.id != other.id }
      }
    }
  }
}

spec fn kinds_differ(categories: [Category], students: [Student]) -> Bool {
  every category in categories {
    (every student in students { student.id != category.id })
      and every work in category.assignments {
        (every student in students { student.id != work.id })
          and every other in categories { other.id != work.id }
      }
  }
}
