// What each key does in the grid.
import extra/data_table/cells
import widgets/toasts
import ./clipboard
import ./commands
import ./cursor
import ./entry

pub fn press(event: KeyEvent) {
  if event.alt { return }
  is_used = if entry.draft is some(draft) {
    press_in_draft(event, draft)
  } else {
    press_on_cell(event)
  }

  if is_used { event.prevent_default() }
}

fn press_in_draft(event: KeyEvent, draft: entry.Draft) -> Bool {
  match event.key {
    "Escape" => entry.cancel()
    "Enter" | "Tab" | "ArrowUp" | "ArrowDown" => if entry.keep() { _ = press_on_cell(event) }
    // As in a spreadsheet, these only move the caret when the cell's own text is being edited.
    "ArrowLeft" | "ArrowRight" if draft.is_typed_over => if entry.keep() {
      _ = press_on_cell(event)
    }
    else => return false
  }

  true
}

fn press_on_cell(event: KeyEvent) -> Bool {
  is_command = event.ctrl or event.meta
  if cells.move_for(event.key, is_command, false) is some(direction) {
    cursor.move(direction, extend: event.shift)
    return true
  }

  match event.key {
    "c" | "C" if is_command and not event.shift => clipboard.copy_selected()
    _ if is_command => return false
    "Enter" if event.shift => cursor.move(:up)
    "Enter" => if not cursor.move(:down) { toasts.show("That's the last student.", duration: 2s) }
    // At either end of a row, Tab leaves the grid.
    "Tab" => return cursor.move(if event.shift { :back } else { :forward })
    "Escape" => cursor.go_to(cursor.cell)
    "F2" => entry.edit_in_place()
    "Delete" | "Backspace" => entry.mark_selected(:ungraded)
    "m" | "M" => entry.mark_selected(:missing)
    "e" | "E" => entry.mark_selected(:excused)
    "l" | "L" => if not event.repeat { entry.toggle_late() }
    key if begins_an_entry(key) => entry.type_over(key)
    else => return false
  }

  true
}

// A stray character begins one too, so that it's refused in plain sight and isn't skipped.
fn begins_an_entry(key: Str) -> Bool {
  key.char_count() == 1 and key != " " and commands.all.all(command => command.keys != key)
}
