// One class's gradebook. Its parts are found by id, and a change to one that has gone does nothing,
// since another tab may have removed it.
import json { Json }
import ./course { Assignment, Category, Student }
import ./letters { Scale }
import ./marks { Mark }
import ./numbers { Possible }

pub data Book {
  key id: Int,
  name: Text,
  categories: List<Category> = [],
  students: List<Student> = [],
  scale: Scale = letters.plus_and_minus,
  next_id: Int = 1,
}

// A backup file holds one of these.
pub Book is Json { is_saved = true }

// A cell of the gradebook, which stays the same however the rows and columns move.
pub data Place { student_id: Int, assignment_id: Int }

pub fn Book.assignments(self) -> List<Assignment> {
  @categories.flat_map(category => category.assignments)
}

pub fn Book.category_of(self, assignment_id: Int) -> Category? {
  @categories.first_where(category => category.assignments.any(work => work.id == assignment_id))
}

pub fn Book.mark(self, place: Place) -> Mark {
  student = @students.first_where(it => it.id == place.student_id) else return :ungraded
  student.mark(place.assignment_id)
}

pub fn Book.set_mark(edit self, place: Place, mark: Mark) {
  if @category_of(place.assignment_id) is none { return }
  if edit @students.first_where(it => it.id == place.student_id) is some(student) {
    student.set_mark(place.assignment_id, mark)
  }
}

// The first of this gradebook's cells that has a different mark in the other.
pub fn Book.first_difference(self, other: Book) -> Place? {
  for work in @assignments() {
    for student in @students {
      place = Place { student_id: student.id, assignment_id: work.id }
      if student.mark(work.id) != other.mark(place) { return place }
    }
  }

  none
}

pub fn Book.add_student(edit self, name: Str) -> ignorable Int {
  id = @new_id()
  @students.push(Student { id, name })
  id
}

pub fn Book.rename_student(edit self, id: Int, name: Str) {
  if edit @students.first_where(it => it.id == id) is some(student) { student.name = name }
}

// The category is given a new id, in place of the one that it has.
pub fn Book.add_category(edit self, category: Category) -> ignorable Int {
  id = @new_id()
  @categories.push(Category { ..category, id })
  id
}

// Gives these settings to the category with this id, which keeps its assignments, or else adds it.
pub fn Book.put_category(edit self, settings: Category) {
  if edit @categories.first_where(it => it.id == settings.id) is some(category) {
    category = Category { ..settings, assignments: category.assignments }
  } else {
    @add_category(settings)
  }
}

pub fn Book.remove_empty_category(edit self, id: Int) {
  @categories.retain(category => category.id != id or not category.assignments.is_empty())
}

// Returns the assignment's id, or none if there's no such category.
pub fn Book.add_assignment(
  edit self,
  category_id: Int,
  name: Str,
  possible: Possible,
) -> ignorable Int? {
  at = try @categories.find_where(category => category.id == category_id)
  id = @new_id()
  @categories[at].assignments.push(Assignment { id, name, possible })
  id
}

// Replaces the assignment that has this one's id. If it's in another category, it moves.
pub fn Book.update_assignment(edit self, category_id: Int, work: Assignment) {
  to = @categories.find_where(category => category.id == category_id) else return
  if @categories[to].assignments.find_where(it => it.id == work.id) is some(at) {
    @categories[to].assignments[at] = work
  } else if @category_of(work.id) is not none {
    @unlist(work.id)
    @categories[to].assignments.push(work)
  }
}

pub fn Book.remove_assignment(edit self, id: Int) {
  @unlist(id)
  for edit student in @students { student.set_mark(id, :ungraded) }
}

fn Book.unlist(edit self, assignment_id: Int) {
  for edit category in @categories { category.assignments.retain(it => it.id != assignment_id) }
}

// The functions here keep this true, but a file that was edited by hand may not.
pub fn Book.has_sound_ids(self) -> Bool {
  ids = @students.map(it => it.id) + @categories.map(it => it.id) + @assignments().map(it => it.id)
  Set.of(ids).size == ids.size and ids.all(id => 0 < id < @next_id)
}

fn Book.new_id(edit self) -> Int {
  @next_id += 1
  @next_id - 1
}
