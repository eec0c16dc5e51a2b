// One class's gradebook. Its parts are found by id, and a change to one that has gone does nothing,
// since another tab may have removed it.
import json { Json }
import locale
import ./course { Assignment, Category, Comment, Student }
import ./grading
import ./last_names
import ./letters { Scale }
import ./marks { Mark }
import ./numbers { Possible }

pub type Book {
  pub readonly key id: Int,
  pub readonly name: Text,
  pub readonly categories: List<Category> = [],
  pub readonly students: List<Student> = [],
  pub readonly scale: Scale = letters.plus_and_minus,
  next_id: Int = 1,
}
  // No two parts share an id, and the next id is free. Saved data is tested for this as it's read.
  claim @next_id > 0 and are_given_out(@categories, @students, @next_id)
  // allow(slow-guard): a class has a few hundred parts, and reading its marks takes far longer.
  claim students_differ(@students)
    and categories_differ(@categories)
    and assignments_differ(@categories)
    and kinds_differ(@categories, @students)
  // No method loses a cell or alters its mark, and nor may one that's written later. Each of the
  // exceptions claims the same of all the cells that it isn't about.
  claim every pub method except [set_mark, remove_student, remove_assignment] {
    every place: Place { keeps_cell(old self, self, place) }
  }
  // Nor does any lose a comment, or give it to another student.
  claim every pub method except [set_comment, remove_student] {
    every was in old @students {
      any now in @students { now.id == was.id and now.comment == was.comment }
    }
  }
  // Only the changes to a category alter its settings, such as its weight or its drops.
  claim every pub method except [add_category, put_category, remove_empty_category] {
    have_same_settings(old @categories, @categories)
  }
  // A mark is worth something else if its assignment gets other points, or another category.
  claim every pub method except [update_assignment, remove_assignment] {
    every was in old @categories {
      every work in was.assignments { is_listed(@categories, was.id, work) }
    }
  }
  claim every pub method except [set_scale] { @scale == old @scale }
  // A class is saved by its id, so with another it would overwrite a different class.
  claim every pub method { @id == old @id }

// A backup file holds one of these.
pub Book is Json { is_saved = true }

// A cell of the gradebook, which stays the same however the rows and columns move.
pub data Place { student_id: Int, assignment_id: Int }

pub fn Book.new(id: Int, name: Str) -> Book { Book { id, name } }

pub fn Book.with_id(self, id: Int) -> Book {
  claim result.id == id and identical(self, Book { ..result, id: @id })

  Book { ..self, id }
}

pub fn Book.rename(edit self, name: Str) {
  claim identical(self, Book { ..old self, name })

  @name = name
}

pub fn Book.set_scale(edit self, scale: Scale) {
  claim identical(self, Book { ..old self, scale })

  @scale = scale
}

pub fn Book.assignments(self) -> List<Assignment> {
  @categories.flat_map(category => category.assignments)
}

pub fn Book.assignment(self, id: Int) -> Assignment? {
  @assignments().first_where(it => it.id == id)
}

pub fn Book.student(self, id: Int) -> Student? { @students.first_where(it => it.id == id) }

pub fn Book.category(self, id: Int) -> Category? { @categories.first_where(it => it.id == id) }

pub fn Book.category_of(self, assignment_id: Int) -> Category? {
  @categories.first_where(category => category.assignments.any(work => work.id == assignment_id))
}

pub fn Book.mark(self, place: Place) -> Mark {
  claim every student in @students {
    if student.id == place.student_id { result == student.mark(place.assignment_id) }
  }

  student = @students.first_where(it => it.id == place.student_id) else return :ungraded
  student.mark(place.assignment_id)
}

pub fn Book.set_mark(edit self, place: Place, mark: Mark) {
  claim if has_cell(old self, place) { @mark(place) == mark } else { identical(self, old self) }
  claim every other: Place { other == place or keeps_cell(old self, self, other) }
  claim have_same_roster(old @students, @students) and @categories == old @categories

  if @category_of(place.assignment_id) is none { return }
  if edit @students.first_where(it => it.id == place.student_id) is some(student) {
    student.set_mark(place.assignment_id, mark)
  }
}

// The first of this gradebook's cells that has a different mark in the other.
pub fn Book.first_difference(self, other: Book) -> Place? {
  for work in @assignments() {
    for student in @students {
      place = Place { student_id: student.id, assignment_id: work.id }
      if student.mark(work.id) != other.mark(place) { return place }
    }
  }

  none
}

// The first student who's in both gradebooks, and has a different comment in the other.
pub fn Book.first_changed_comment(self, other: Book) -> Student? {
  @students.first_where(it => other.student(it.id) is some(twin) and twin.comment != it.comment)
}

// These two count every cell that isn't blank.
pub fn Book.marks_in_row(self, student_id: Int) -> Size {
  claim if result == 0 {
    every assignment_id: Int { is_blank(self, Place { student_id, assignment_id }) }
  }

  @assignments().count(it => @mark(Place { student_id, assignment_id: it.id }) is not :ungraded)
}

pub fn Book.marks_in_column(self, assignment_id: Int) -> Size {
  claim if result == 0 {
    every student_id: Int { is_blank(self, Place { student_id, assignment_id }) }
  }

  @students.count(it => it.mark(assignment_id) is not :ungraded)
}

pub fn Book.add_student(edit self, name: Str) -> ignorable Int {
  claim identical(@students, old @students + [Student { id: result, name }])
  claim @categories == old @categories

  id = @new_id()
  @students.push(Student { id, name })
  id
}

pub fn Book.rename_student(edit self, id: Int, name: Str) {
  claim @students.size == old @students.size and @categories == old @categories
  claim every at, was in old @students {
    identical(@students[at], if was.id == id { Student { ..was, name } } else { was })
  }

  if edit @students.first_where(it => it.id == id) is some(student) { student.name = name }
}

pub fn Book.set_comment(edit self, id: Int, comment: Comment?) {
  claim @students.size == old @students.size and @categories == old @categories
  claim every at, was in old @students {
    identical(@students[at], if was.id == id { Student { ..was, comment } } else { was })
  }

  if edit @students.first_where(it => it.id == id) is some(student) { student.comment = comment }
}

pub fn Book.remove_student(edit self, id: Int) {
  claim identical(@students, (old @students).filter(it => it.id != id))
  claim every place: Place { place.student_id == id or keeps_cell(old self, self, place) }
  claim @categories == old @categories

  @students.retain(it => it.id != id)
}

pub fn Book.sort_by_name(edit self) {
  claim is_permutation(@students, old @students) and @categories == old @categories

  locale.sort_by(edit @students, it => it.name)
}

pub fn Book.sort_by_last_name(edit self) {
  claim is_permutation(@students, old @students) and @categories == old @categories

  last_names.sort(edit @students)
}

// The lowest comes first, and those with no grade come last.
pub fn Book.sort_by_grade(edit self) {
  claim is_permutation(@students, old @students) and @categories == old @categories

  @students.sort_by(it => grading.report(@categories, it).percent?.units else Int.max_value())
}

// Adds a category with these settings, a new id and no assignments.
pub fn Book.add_category(edit self, settings: Category) -> ignorable Int {
  claim @categories == old @categories + [Category { ..settings, id: result, assignments: [] }]
  claim identical(@students, old @students)

  id = @new_id()
  @categories.push(Category { ..settings, id, assignments: [] })
  id
}

// Gives these settings to the category with this id, which keeps its assignments, or else adds it.
pub fn Book.put_category(edit self, settings: Category) {
  claim every at, was in old @categories {
    @categories.get(at)
      == if was.id == settings.id {
        Category { ..settings, assignments: was.assignments }
      } else {
        was
      }
  }

  claim if any was in old @categories { was.id == settings.id } {
    @categories.size == old @categories.size
  } else {
    @categories == old @categories + [Category { ..settings, id: old @next_id, assignments: [] }]
  }

  claim identical(@students, old @students)

  if edit @categories.first_where(it => it.id == settings.id) is some(category) {
    category = Category { ..settings, assignments: category.assignments }
  } else {
    @add_category(settings)
  }
}

pub fn Book.remove_empty_category(edit self, id: Int) {
  claim every category: Category {
    @categories.has(category)
      == ((old @categories).has(category)
        and not (category.id == id and category.assignments.is_empty()))
  }

  claim identical(@students, old @students)

  @categories.retain(category => category.id != id or not category.assignments.is_empty())
}

// Returns the assignment's id, or none if there's no such category.
pub fn Book.add_assignment(
  edit self,
  category_id: Int,
  name: Str,
  possible: Possible,
) -> ignorable Int? {
  claim (result is none) == every category in @categories { category.id != category_id }
  claim every at, was in old @categories {
    @categories.get(at) is some(now)
      and now.assignments
        == if was.id == category_id and result is some(id) {
          was.assignments + [Assignment { id, name, possible }]
        } else {
          was.assignments
        }
  }

  claim if result is some(id) {
    every student in @students { student.mark(id) is :ungraded }
  }

  claim have_same_roster(old @students, @students)

  at = try @categories.find_where(category => category.id == category_id)
  id = @new_id()
  @categories[at].assignments.push(Assignment { id, name, possible })

  // A backup that was edited by hand may already have marks under this id.
  for edit student in @students { student.set_mark(id, :ungraded) }

  id
}

// Replaces the assignment that has this one's id. If it's in another category, it moves.
pub fn Book.update_assignment(edit self, category_id: Int, work: Assignment) {
  spec is_found = has_work(old @categories, work.id)
    and any it in old @categories { it.id == category_id }
  claim if is_found { is_listed(@categories, category_id, work) } else { identical(self, old self) }
  claim lists_the_same_apart_from(work.id, old @categories, @categories)
  claim identical(@students, old @students)

  to = @categories.find_where(category => category.id == category_id) else return
  if @categories[to].assignments.find_where(it => it.id == work.id) is some(at) {
    @categories[to].assignments[at] = work
  } else if @category_of(work.id) is not none {
    @unlist(work.id)
    @categories[to].assignments.push(work)
  }
}

pub fn Book.remove_assignment(edit self, id: Int) {
  claim not has_work(@categories, id)
    and lists_the_same_apart_from(id, old @categories, @categories)
  claim every place: Place {
    place.assignment_id == id or keeps_cell(old self, self, place)
  }

  claim have_same_roster(old @students, @students)

  @unlist(id)
  for edit student in @students { student.set_mark(id, :ungraded) }
}

fn Book.unlist(edit self, assignment_id: Int) {
  claim not has_work(@categories, assignment_id)
  claim lists_the_same_apart_from(assignment_id, old @categories, @categories)
  claim have_same_settings(old @categories, @categories) and identical(@students, old @students)

  for edit category in @categories { category.assignments.retain(it => it.id != assignment_id) }
}

fn Book.new_id(edit self) -> Int {
  @next_id += 1
  @next_id - 1
}

// What it means for the ids to be sound.

spec fn are_given_out(categories: [Category], students: [Student], next_id: Int) -> Bool {
  (every student in students { 0 < student.id < next_id }) and every category in categories {
    0 < category.id < next_id and every work in category.assignments { 0 < work.id < next_id }
  }
}

spec fn students_differ(students: [Student]) -> Bool {
  every i, one in students {
    every j, other in students { i == j or one.id != other.id }
  }
}

spec fn categories_differ(categories: [Category]) -> Bool {
  every i, one in categories {
    every j, other in categories { i == j or one.id != other.id }
  }
}

spec fn assignments_differ(categories: [Category]) -> Bool {
  every a, first in categories {
    every b, second in categories {
      every i, one in first.assignments {
        every j, other in second.assignments { (a == b and i == j) or one.id != other.id }
      }
    }
  }
}

spec fn kinds_differ(categories: [Category], students: [Student]) -> Bool {
  every category in categories {
    (every student in students { student.id != category.id })
      and every work in category.assignments {
        (every student in students { student.id != work.id })
          and every other in categories { other.id != work.id }
      }
  }
}

// What it means for a change to leave the rest alone.

spec fn has_work(categories: [Category], id: Int) -> Bool {
  any category in categories {
    any work in category.assignments { work.id == id }
  }
}

spec fn is_listed(categories: [Category], category_id: Int, work: Assignment) -> Bool {
  any category in categories {
    category.id == category_id and category.assignments.has(work)
  }
}

pub spec fn has_cell(book: Book, place: Place) -> Bool {
  has_work(book.categories, place.assignment_id)
    and any student in book.students { student.id == place.student_id }
}

spec fn is_blank(book: Book, place: Place) -> Bool {
  if has_cell(book, place) { book.mark(place) is :ungraded }
}

spec fn keeps_cell(before: Book, after: Book, place: Place) -> Bool {
  if has_cell(before, place) {
    has_cell(after, place) and after.mark(place) == before.mark(place)
  }
}

spec fn have_same_roster(before: [Student], after: [Student]) -> Bool {
  before.size == after.size
    and every at, was in before { was.id == after[at].id and was.name == after[at].name }
}

spec fn have_same_settings(before: [Category], after: [Category]) -> Bool {
  before.size == after.size and every at, was in before {
    after[at] == Category { ..was, assignments: after[at].assignments }
  }
}

// Each category has the same other assignments, in the same order.
spec fn lists_the_same_apart_from(id: Int, before: [Category], after: [Category]) -> Bool {
  before.size == after.size and every at, was in before {
    after[at].assignments.filter(it => it.id != id) == was.assignments.filter(it => it.id != id)
  }
}
