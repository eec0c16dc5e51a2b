// The current cell, and the block that's selected around it. Its row is the selected student.
import extra/data_table/cells { Block, Cell, Move }
import ../rules/book { Place }
import ../rules/course { Assignment, Student }
import ./gradebook

const page_of_lines = 10

// A cell as it was last seen. It follows its ids if rows or columns move, and otherwise stays put.
data Spot { cell: Cell, student_id: Int?, assignment_id: Int? }

var current = spot_at(first_ungraded())

// The block's other corner, if more than one cell is selected.
var anchor: Spot? = none

pub live cell: Cell = cell_now(@current)
pub live block: Block = Block.between(@cell, cell_now(@anchor else @current))
pub live student: Student? = gradebook.book.students.get(@cell.line)
pub live work: Assignment? = gradebook.assignments.get(@cell.column)
pub live place: Place? = place_at(@cell)

task start_over_in_each_class {
  restart on gradebook.book.id

  go_to(first_ungraded())
}

// Its corners could now have other students or assignments between them.
task let_go_of_the_block_when_the_grid_moves {
  restart on gradebook.book.students.map(it => it.id), gradebook.assignments.map(it => it.id)

  @anchor = none
}

pub fn element_id(target: Cell) -> HtmlName { "cell-{target.line}-{target.column}" }

// A class has no grid until it has a student and an assignment.
pub fn focus_grid() {
  if @place is not none { Window.focus("sheet") }
}

pub fn place_at(target: Cell) -> Place? {
  spot = spot_at(target)
  Place { student_id: try spot.student_id, assignment_id: try spot.assignment_id }
}

// This doesn't scroll, which would slide another cell under a pointer that's still down.
pub fn point_at(target: Cell, extend: Bool) {
  @anchor = if extend { @anchor else @current } else { none }
  @current = spot_at(target)
}

pub fn go_to(target: Cell, extend: Bool = false) {
  point_at(target, extend)
  Window.scroll_into_view(element_id(target))
}

pub fn go_to_student(id: Int) {
  line = gradebook.book.students.find_where(it => it.id == id) else return
  go_to(Cell { ..@cell, line })
}

pub fn go_to_assignment(id: Int, from_top: Bool = false) {
  column = gradebook.assignments.find_where(it => it.id == id) else return
  go_to(Cell { line: if from_top { 0 } else { @cell.line }, column })
}

pub fn go_to_place(target: Place) {
  go_to(cell_now(Spot {
    cell: @cell,
    student_id: target.student_id,
    assignment_id: target.assignment_id,
  }))
}

// Returns false if the cursor is already at that edge.
pub fn move(direction: Move, extend: Bool = false) -> ignorable Bool {
  last = Cell {
    line: max(gradebook.book.students.size - 1, 0),
    column: max(gradebook.assignments.size - 1, 0),
  }

  from = @cell
  go_to(from.after(direction, last, page_of_lines), extend: extend)
  @cell != from
}

// Where a teacher would pick up, going down each column in turn.
fn first_ungraded() -> Cell {
  for column, assignment in gradebook.assignments {
    found = gradebook.book.students.find_where(it => it.mark(assignment.id) is :ungraded)
    if found is some(line) { return Cell { line, column } }
  }

  Cell { line: 0, column: 0 }
}

fn spot_at(target: Cell) -> Spot {
  Spot {
    cell: target,
    student_id: gradebook.book.students.get(target.line)?.id,
    assignment_id: gradebook.assignments.get(target.column)?.id,
  }
}

fn cell_now(spot: Spot) -> Cell {
  students = gradebook.book.students
  assignments = gradebook.assignments
  line = cells.place_now(spot.cell.line, students.size, at => students[at].id == spot.student_id)
  column = cells.place_now(
    spot.cell.column,
    assignments.size,
    at => assignments[at].id == spot.assignment_id,
  )
  Cell { line: line else 0, column: column else 0 }
}
