import test_tabs { BrowserTab, css, open_tab, role }
import ../helpers { begin_assignment, cell_at, click_each, current_cell, press_each, row }

with test_tabs

// Only Chromium knows what's behind a button, and asking for a box moves the test there.
fn open_sample(width: Int, height: Int, browser: Str = "tab") -> BrowserTab {
  tab = open_tab("/", browser: browser)
  tab.resize(width, height)
  expect tab.bounding_box(css(".app")).width <= F64(width)
  tab
}

// Each is a row's marks, without the drops.
fn marks(tab: BrowserTab) -> List<List<Text>> {
  List.filled_by(20, at => row(tab, at + 1).map(it => it.replace(" dropped", "")))
}

test "after a double click on Add, the scores go down the new column, and nowhere else" {
  (width, height) = each((1366, 768), (1920, 950))
  tab = open_sample(width, height)
  var expected = marks(tab)
  for at, edit line in expected { line.insert(5, ["9", "7", "6"].get(at) else "") }
  begin_assignment(tab, "Plants")
  tab.double_click("Add")
  press_each(tab, "9 enter 7 enter 6 enter")
  expect marks(tab) == expected
}

// The last of each one's clicks closes a form, a question, a menu or the preview.
fn ways_to_close() -> List<List<Text>> {
  [
    ["Weights and drops", "Save"],
    ["Weights and drops", "Cancel"],
    ["Edit Isla Donnelly", "Save"],
    ["Edit Isla Donnelly", "Remove", "Remove student"],
    ["Help", "Back to grading"],
    ["Find a student or assignment", role(:option, "Noor Bashir")],
    ["More", "Export and back up…", "Close"],
    ["More", "Sort by grade, lowest first"],
    [css("h1 button"), role(:menuitemradio)],
    ["Progress report", "Close"],
  ]
}

// What's saved, which cells the next key would act on, and whether it would reach them.
fn grid_state(tab: BrowserTab) -> (Text?, (Int, Int)?, Int, Int, Bool) {
  (
    tab.stored(:local, "gradebook"),
    current_cell(tab),
    tab.count(css(".mark[aria-selected=true]")),
    tab.count(css("#entry, dialog")),
    tab.is_focused(css("#sheet")),
  )
}

test "a double click that closes anything leaves the grid as one click does" {
  set_time_limit(120s)
  (width, height) = each((1366, 768), (900, 500), (390, 800))
  clicks = each(ways_to_close())
  (once, twice) = (open_sample(width, height), open_sample(width, height, browser: "other"))
  for tab in [once, twice] {
    tab.click(cell_at(7, 2))
    press_each(tab, "shift+left")
    click_each(tab, clicks[..clicks.size - 1])
  }

  once.click(clicks[clicks.size - 1])
  twice.double_click(clicks[clicks.size - 1])
  expect grid_state(twice) == grid_state(once)

  // A double click that begins on a cell still opens it.
  twice.double_click(cell_at(3, 1))
  expect twice.is_focused(css("#entry")) and current_cell(twice) == (3, 1)
}

test "a double click outside a menu only closes it" {
  tab = open_sample(1366, 768)
  tab.click(cell_at(3, 2))
  behind = tab.bounding_box(each(cell_at(3, 2), css("th", text: "Mei Chen"), "Edit Cells", "Clear"))
  tab.click("More")
  tab.point_at(css("body"), behind.x + 9.0, behind.y + 9.0)
  tab.double_click(css("body"))
  expect tab.count(role(:menu)) == 0 and grid_state(tab) == (none, (3, 2), 1, 0, false)
}

test "a double click in a form's field still selects a word" {
  tab = open_sample(1366, 768)
  tab.click("Edit Isla Donnelly")
  tab.point_at("Name", 20.0, 15.0)
  tab.double_click("Name")
  tab.press("x")
  expect tab.value("Name") == "x Donnelly"
}
