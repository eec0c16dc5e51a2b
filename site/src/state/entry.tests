import test_tabs { BrowserTab, css, open_tab, wait }
import unicode
import ../helpers {
  cell_at, change_assignment, column, current_cell, grades, note, open_small_class, press_each, row,
  saved, sort_by,
}

with test_tabs

test "scores are typed down a column, regraded and saved" {
  tab = open_small_class()
  tab.click(cell_at(1, 5))
  press_each(tab, "9 0 enter m enter 7 2 . 5 enter")

  // Ada's exams are now 170/200, Ben's are 63/200, and Cy has nothing else.
  expect grades(tab) == ["85.2% B", "50.9% F", "72.5% C"]
  expect tab.is_visible("That's the last student.")
  tab.reload()
  expect [row(tab, 1)[4], row(tab, 2)[4], row(tab, 3)[4]] == ["90", "M", "72.5"]
}

test "a new score can move the drop to another" {
  tab = open_small_class()
  tab.click(cell_at(1, 2))
  press_each(tab, "1 9 right")
  expect row(tab, 1) == ["2 dropped", "19", "45", "80", ""] and current_cell(tab) == (1, 3)
}

test "missing work costs a student, and excused or cleared work doesn't" {
  tab = open_small_class()
  tab.click(cell_at(1, 5))
  tab.press("m")
  expect grades(tab)[0] == "58.2% F" and note(tab) == "Missing, which is 0 out of 100."
  tab.press(each("e", "delete"))
  expect grades(tab)[0] == "82.2% B"
}

test "L makes work late, and then on time again" {
  tab = open_small_class()
  tab.click(cell_at(1, 4))
  tab.press("l")
  expect note(tab) == "80 out of 100, less 10% for being late, is 72."
  expect grades(tab)[0] == "77.4% C"
  tab.click("Late")
  expect row(tab, 1)[3] == "80" and tab.is_focused(css("#sheet"))
}

test "L may come before or after a score" {
  tab = open_small_class()
  press_each(tab, each("l 4 enter", "4 l enter"))
  expect row(tab, 3)[0] == "4L"
}

test "typing a plain score over late work leaves it late" {
  tab = open_small_class()
  tab.click(cell_at(2, 4))
  press_each(tab, "8 0 enter")

  // Ben's midterm now counts for 72.
  expect row(tab, 2)[3] == "80L" and grades(tab)[1] == "75.2% C"
}

test "L on missing work takes away its zero, and L again leaves it ungraded" {
  tab = open_small_class()
  tab.click(cell_at(1, 5))
  press_each(tab, "m up l")
  expect row(tab, 1)[4] == "L" and grades(tab)[0] == "82.2% B"
  tab.press("l")
  expect row(tab, 1)[4] == "" and grades(tab)[0] == "82.2% B"
  press_each(tab, "ctrl+z ctrl+z")
  expect row(tab, 1)[4] == "M" and grades(tab)[0] == "58.2% F"
}

test "L twice on excused work leaves it ungraded too" {
  tab = open_small_class()
  tab.click(cell_at(2, 2))
  press_each(tab, "l l")
  expect row(tab, 2) == ["M dropped", "", "40", "70L", ""]
}

test "deleting the L from a cell's text makes it on time" {
  tab = open_small_class()
  tab.double_click(cell_at(2, 4))
  expect tab.value("Score out of 100") == "70L"
  press_each(tab, "backspace enter")
  expect row(tab, 2)[3] == "70"
}

test "a letter marks the whole block" {
  tab = open_small_class()
  tab.click(cell_at(1, 1))
  press_each(tab, "shift+down shift+right e")
  expect row(tab, 1) == ["E", "E", "45", "80", ""] and row(tab, 2) == ["E", "E", "40", "70L", ""]
  expect row(tab, 3) == ["", "", "", "", ""]
}

test "a slip is refused where it was typed, and Escape brings back the score" {
  tab = open_small_class()
  tab.click(cell_at(1, 3))
  press_each(tab, "- 4 enter")
  expect note(tab).starts_with("“-4” isn't a score.") and current_cell(tab) == (1, 3)
  tab.press("escape")
  expect row(tab, 1)[2] == "45" and tab.is_focused(css("#sheet"))
}

test "clicking elsewhere keeps a half-typed score in its own cell" {
  tab = open_small_class()
  tab.press("4")
  tab.click(each(cell_at(1, 5), css("th", text: "Ada"), css("#cell-note")))
  expect row(tab, 3)[0] == "4" and row(tab, 1) == ["2", "13 dropped", "45", "80", ""]
}

test "clicking away from a slip says that it wasn't entered" {
  tab = open_small_class()
  press_each(tab, "4 x")
  tab.click(cell_at(1, 5))
  expect row(tab, 3)[0] == "" and tab.has_text(css(".toast"), "“4x” wasn't entered.")
}

test "a score above the points possible is pointed out" {
  tab = open_small_class()
  press_each(tab, "4 5 enter")
  expect note(tab) == "45 out of 5. That's 40 over, which counts as extra credit."
  expect tab.texts(css(".extra")) == ["45"]
}

test "typing one gives a brief message, and the next key still goes to the next student" {
  tab = open_small_class()
  tab.click(cell_at(1, 1))
  press_each(tab, "4 5 enter")
  expect tab.is_visible("Ada has 45 out of 5, which counts as extra credit.")
  expect grades(tab)[0] == "140.8% A"
  press_each(tab, "5 enter")
  expect row(tab, 2)[0] == "5" and tab.count(css(".toast")) == 1
  wait(6s)
  expect tab.count(css(".toast")) == 0 and tab.texts(css(".extra")) == ["45"]
}

test "that message comes however the score was typed and entered" {
  tab = open_small_class()
  press_each(tab, each("5 . 0 1", "5 . 0 1 l tab", "l 5 . 0 1 up", "f2 5 . 0 1 enter"))
  tab.click(css("#standing"))
  expect tab.is_visible("Cy has 5.01 out of 5, which counts as extra credit.")
}

test "two tabs can enter scores at the same time" {
  first = open_small_class()
  second = open_tab("/")
  first.press("4")
  second.click(cell_at(3, 4))
  press_each(second, "6 0 enter")
  first.press("enter")
  expect row(first, 3) == ["4", "", "", "60", ""] and row(second, 3) == row(first, 3)
}

test "typing replaces a score, however the teacher came back to its cell" {
  tab = open_small_class()
  tab.click(cell_at(1, 1))
  tab.click(css(each("#standing", "#cell-note")))
  if each(false, true) { tab.click(cell_at(1, 1)) }
  press_each(tab, "4 . 5 enter")
  expect row(tab, 1)[0] == "4.5"
}

test "L makes all of a block late if only some of it was" {
  tab = open_small_class()
  tab.click(cell_at(1, 4))
  press_each(tab, "shift+down l")
  expect [row(tab, 1)[3], row(tab, 2)[3]] == ["80L", "70L"]
}

test "a half-typed score doesn't go to another class that has the same ids" {
  tab = open_small_class()
  tab.press("4")
  twin = saved(tab).replace(`"id":1,"name":"Biology"`, `"id":7,"name":"Twin"`)
  tab.store(:local, "gradebook", twin.replace(`"next_id":2}`, `"next_id":8}`))
  tab.press("enter")
  expect tab.is_visible("Twin") and row(tab, 3)[0] == ""
}

test "Tab and then Enter at the end of a row leaves excused work excused" {
  tab = open_small_class()
  tab.click(cell_at(1, 5))
  press_each(tab, "e tab enter")
  expect row(tab, 1)[4] == "E" and grades(tab)[0] == "82.2% B"
}

test "a score that begins with a slip of Shift isn't entered as the rest of it" {
  tab = open_small_class()
  tab.click(cell_at(1, 5))
  press_each(tab, "( 5 enter")
  expect grades(tab)[0] == "82.2% B" and note(tab).starts_with("“(5” isn't a score.")
}

test "a character that isn't a command shows in the cell" (key: Char) {
  is_command = key is 'm' | 'M' | 'l' | 'L' | 'e' | 'E' | '/' | '?'
  if is_command or key.is_space() or not unicode.is_printable(key) { return }
  tab = open_small_class()
  tab.press("{key}")
  expect tab.value("Score out of 5") == "{key}"
}

test "L on a block passes over missing and excused work, and L on one cell doesn't" {
  tab = open_small_class()
  tab.click(cell_at(1, 5))
  press_each(tab, "9 0 enter m enter e shift+up shift+up")
  if each(true, false) { tab.press("l") } else { tab.click("Late") }
  expect column(tab, 5) == ["90L", "M", "E"] and grades(tab)[..2] == ["82.5% B", "50.9% F"]
  tab.press("l")
  expect column(tab, 5) == ["90", "M", "E"] and grades(tab)[..2] == ["85.2% B", "50.9% F"]
  press_each(tab, "down l")
  expect column(tab, 5) == ["90", "L", "E"] and grades(tab)[1] == "69.8% D"
}

// A browser tells the field that it has lost the focus, though it's still the page's focused
// element. Hiding a test's tab doesn't send that event.
fn look_away_and_back(tab: BrowserTab, is_hidden: Bool) {
  tab.fire_event(css("#entry"), "blur")
  if is_hidden { tab.hide() }
  wait(1m)
  if is_hidden { tab.show() }
}

test "a look at another tab or window doesn't split a score" {
  tab = open_small_class()
  press_each(tab, "right 1")
  look_away_and_back(tab, each(true, false))
  press_each(tab, "8 enter")
  expect row(tab, 3)[1] == "18" and grades(tab)[2] == "90.0% A"
}

test "looking away changes nothing, at any point in any kind of entry" {
  tab = open_small_class()
  before = saved(tab)
  tab.click(cell_at(2, 4))
  for key in each("7 2 . 5 l", "f2 backspace backspace backspace", "( 5").words() {
    tab.press(key)
    typed = tab.value(css("#entry"))
    look_away_and_back(tab, true)
    expect saved(tab) == before
    expect tab.is_focused(css("#entry")) and tab.value(css("#entry")) == typed
  }
}

test "a click elsewhere on the page enters a score, even after a look away" {
  tab = open_small_class()
  tab.press("4")
  look_away_and_back(tab, true)
  tab.click(each(cell_at(1, 5), css("#standing"), "Add students"))
  expect row(tab, 3)[0] == "4"
}

test "a score isn't split if the other tab moves its row or its column" {
  tab = open_small_class()
  tab.click(cell_at(each(1, 2), 3))
  tab.press("1")
  look_away_and_back(tab, true)
  other = open_tab("/")
  if each(true, false) {
    sort_by(other, :grade)
  } else {
    change_assignment(other, "Genes", "Category", "Exams")
  }

  press_each(tab, "8 enter up")
  expect note(tab).starts_with("18 out of 50.")
}
