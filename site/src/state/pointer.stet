// What the pointer does in the grid and the bar under it, as keys.stet has what the keys do.
//
// To add a control there, give `Action` a case, and have the control's handler call `run`. That
// ignores a stray press, which is the second half of a double click that closed something in front
// of the grid. Stet drops that half's click if it's quick, but not its mousedown or its dblclick.
import extra/data_table/cells { Cell }
import ../rules/marks { Mark }
import ./cursor
import ./dialogs
import ./entry

pub type Action =
  | select_student(id: Int)
  | select_cell(Cell)
  | edit_cell
  | edit_assignment(id: Int)
  | mark(Mark)
  | toggle_late

// Whether the latest first press was in the page's <main>, and the pointer has been there since.
// Going onto a dialog or a menu counts as leaving.
var began_in_main = false

var is_dragging = false

// Whether the latest press was on the current cell. A second tap opens a cell for editing.
var was_current = false

pub fn run(event: PointerEvent, chosen: Action) {
  if is_stray(event) { return }
  match chosen {
    :select_student(id) => {
      entry.keep_or_discard()
      cursor.go_to_student(id)
    }
    :select_cell(cell) => select_cell(event, cell)
    :edit_cell => entry.edit_in_place()
    :edit_assignment(id) => dialogs.open(:edit_assignment(id))
    :mark(mark) => entry.mark_selected(mark)
    :toggle_late => entry.toggle_late()
  }
}

fn select_cell(event: PointerEvent, cell: Cell) {
  is_being_typed_in = cursor.cell == cell and entry.draft is not none
  if event.button != 0 or is_being_typed_in { return }
  entry.keep_or_discard()
  @was_current = cursor.cell == cell and not event.shift
  cursor.point_at(cell, event.shift)
  @is_dragging = true
}

// These carry on from a press that selected a cell, so a stray one never leads to them.

pub fn drag_onto(cell: Cell) {
  if @is_dragging { cursor.point_at(cell, true) }
}

pub fn end_drag() { @is_dragging = false }

pub fn begin_tap() { @was_current = false }

pub fn end_tap(event: PointerEvent) {
  if event.touch and @was_current { entry.edit_in_place() }
}

// The page calls these for every press, whichever control it's on.

pub fn press_main(event: PointerEvent) {
  if event.click_count <= 1 { @began_in_main = true }
}

pub fn leave_main() { @began_in_main = false }

// A stray press would take the focus from the grid.
pub fn keep_the_focus(event: PointerEvent) {
  if is_stray(event) { event.prevent_default() }
}

fn is_stray(event: PointerEvent) -> Bool { event.click_count > 1 and not @began_in_main }
