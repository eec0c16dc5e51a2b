// What each key does in the grid.
import extra/data_table/cells
import ./cursor

pub fn press(event: KeyEvent) {
  if not event.alt and press_on_cell(event) { event.prevent_default() }
}

// Returns false for a key that's left to the browser.
fn press_on_cell(event: KeyEvent) -> Bool {
  is_command = event.ctrl or event.meta
  if cells.move_for(event.key, is_command, false) is some(direction) {
    cursor.move(direction, extend: event.shift)
    return true
  }

  if is_command { return false }
  match event.key {
    "Enter" => cursor.move(if event.shift { :up } else { :down })
    // At either end of a row, Tab leaves the grid.
    "Tab" => return cursor.move(if event.shift { :back } else { :forward })
    "Escape" => cursor.go_to(cursor.cell)
    else => return false
  }

  true
}
