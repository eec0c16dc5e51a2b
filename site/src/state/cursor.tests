import test_tabs { BrowserTab, css, open_tab }
import ../helpers {
  add_assignment, cell_at, change_assignment, click_each, current_cell, names, open_small_class,
  press_each, row, saved, select_student, sort_by,
}

with test_tabs

test "the grid opens with the focus on the first ungraded cell" {
  tab = open_small_class()
  expect tab.is_focused(css("#sheet")) and current_cell(tab) == (3, 1)
}

test "the keys move as in a spreadsheet, and stop at the edges" {
  tab = open_small_class()
  press_each(tab, "down left up right tab")
  expect current_cell(tab) == (2, 3)
  press_each(tab, "shift+enter shift+enter end")
  expect current_cell(tab) == (1, 5)
  press_each(tab, "enter shift+tab")
  expect current_cell(tab) == (2, 4)
  tab.press("ctrl+home")
  expect current_cell(tab) == (1, 1)
}

test "clicking a name goes to that student, in the same column" {
  tab = open_small_class()
  tab.click(cell_at(1, 4))
  select_student(tab, "Ben")
  expect current_cell(tab) == (2, 4) and tab.is_focused(css("#sheet"))
}

test "Shift or a drag selects a block, and Escape lets it go" {
  tab = open_small_class()
  selected = css(".mark[aria-selected=true]")
  press_each(tab, "shift+up shift+right shift+right")
  expect tab.count(selected) == 6
  tab.press("escape")
  expect tab.count(selected) == 1
  tab.drag(cell_at(1, 1), cell_at(2, 2))
  tab.hover(cell_at(3, 5))
  expect tab.texts(selected) == ["2", "13 dropped", "M dropped", "E"]
}

// The last key is a spreadsheet's habit, or the start of the next score.
test "a key that's meant for the grid changes nothing once Tab has left it" {
  tab = open_small_class()
  before = saved(tab)
  tab.click(cell_at(each(1..=3), 2))
  press_each(tab, each("end tab", "home shift+tab"))
  expect not tab.is_focused(css("#sheet"))
  press_each(tab, each("enter", "shift+enter", "space", "down", "8 5 enter"))
  expect saved(tab) == before and tab.count(css("dialog")) == 0
}

test "undoing a sort doesn't bring another student into the selected block" {
  tab = open_small_class()
  sort_by(tab, :grade)

  // That's Cy and Ada, whom Undo puts on either side of Ben.
  press_each(tab, "shift+up ctrl+z delete")
  expect row(tab, 2)[0] == "M dropped"
}

// Each is a student's name and an assignment's.
fn selected_work(tab: BrowserTab) -> List<(Text, Text)> {
  var found = List<(Text, Text)>()
  for line, student in names(tab) {
    for column, work in tab.texts(css(".work span")) {
      if tab.attribute(cell_at(line + 1, column + 1), "aria-selected") == "true" {
        found.push((student, work))
      }
    }
  }

  found
}

type Rearrangement = sort_rows | add_column | move_column | delete_column

fn rearrange(tab: BrowserTab, how: Rearrangement) {
  match how {
    :sort_rows => sort_by(tab, :grade)
    :add_column => add_assignment(tab, "Plants")
    :move_column => change_assignment(tab, "Genes", "Category", "Exams")
    :delete_column => click_each(tab, ["Edit Midterm", "Delete", "Delete assignment"])
  }
}

test "however rows or columns move, a block keeps the same work or is let go" {
  tab = open_small_class()
  tab.click(cell_at(2, 3))
  press_each(tab, each("shift+down shift+right", "shift+up shift+left"))
  chosen = selected_work(tab)
  rearrange(open_tab("/"), each(Rearrangement.all))
  now = selected_work(tab)
  expect chosen.size == 4 and (now.sorted() == chosen.sorted() or now.size == 1)
}
