import test_tabs { BrowserTab, css, open_tab, role }
import ../helpers {
  cell_at, choose_reports, click_each, create_class, current_cell, give, grades, open_report,
  open_small_class, press_each, reported, row, saved, sort_by,
}

with test_tabs

type Way = panel | menu | find

test "each way in shows the selected student, and Escape returns to the same cell" {
  tab = open_small_class()
  tab.click(cell_at(2, 5))
  match each(Way.all) {
    :panel => tab.click("Progress report")
    :menu => click_each(tab, ["More", "Progress reports…"])
    :find => press_each(tab, "/ r e p enter")
  }

  expect reported(tab) == ["Ben"] and not tab.is_visible(css("#sheet"))
  tab.press("escape")
  expect reported(tab) == [] and tab.is_focused(css("#sheet")) and current_cell(tab) == (2, 5)
  tab.press("e")
  expect row(tab, 2)[4] == "E"
}

test "no other name is in sight, even in a message that was just shown" {
  tab = open_small_class()
  press_each(tab, "4 5 tab")
  expect tab.is_visible("Cy has 45 out of 5, which counts as extra credit.")
  open_report(tab, "Ben")
  expect ["Ada", "Ben", "Cy"].filter(it => tab.screen().contains(it)) == ["Ben"]
}

test "no key or paste changes a mark, wherever the focus is" {
  tab = open_small_class()
  press_each(tab, "4 tab 9 tab ctrl+z up")
  tab.click("Progress report")
  before = saved(tab)
  tab.paste(css(each(".reports", ".report h2")), "5")
  for key in "m l e delete backspace 5 enter f2 ctrl+z ctrl+shift+z".words() {
    tab.press(key)
    expect saved(tab) == before and reported(tab) == ["Ben"]
  }
}

test "a classmate doesn't take the place of a student whom another tab removes" {
  tab = open_small_class()
  open_report(tab, "Cy")
  other = open_tab("/")
  other.click("Edit Cy")
  other.click("Remove")
  expect reported(tab) == [] and tab.is_visible("Nobody fits, so there's nothing to print.")
}

test "reports are for everyone, or those with missing work, or those below a letter" {
  tab = open_small_class()
  tab.click("Progress report")
  choose_reports(tab, "Everyone")
  expect reported(tab) == ["Ada", "Ben", "Cy"] and tab.is_visible("3 reports")
  choose_reports(tab, "Those with missing work")
  expect reported(tab) == ["Ben"]
  choose_reports(tab, "Those below a letter")
  tab.type("Below the letter", "A")
  expect reported(tab) == ["Ada", "Ben"]
  tab.type("Below the letter", "B")
  expect reported(tab) == ["Ben"]

  // The next parent sees only their own child's.
  tab.press("escape")
  open_report(tab, "Ada")
  expect reported(tab) == ["Ada"]
}

fn use_plain_letters(tab: BrowserTab) {
  click_each(tab, ["More", "Letter scale…", "Plain letters", "Save"])
}

fn choose_below(tab: BrowserTab) {
  click_each(tab, ["More", "Progress reports…"])
  choose_reports(tab, "Those below a letter")
}

test "C takes the place of a chosen letter that the scale no longer has" {
  tab = open_tab("/")
  choose_below(tab)
  tab.type("Below the letter", "C-")
  if each(true, false) {
    tab.click("Close")
    use_plain_letters(tab)
    choose_below(tab)
  } else {
    use_plain_letters(open_tab("/"))
  }

  expect tab.value("Below the letter") == "C"
  expect reported(tab) == ["Caleb Johnson", "Rafael Santos"]
}

test "so it does in another class that hasn't that letter" {
  tab = open_tab("/")
  create_class(tab, "Art")
  use_plain_letters(tab)
  click_each(tab, ["Art", "Biology (sample)"])
  choose_below(tab)
  tab.type("Below the letter", "C-")
  click_each(tab, ["Close", "Biology (sample)", "Art"])
  choose_below(tab)
  expect tab.value("Below the letter") == "C"
}

test "the chosen letter comes back with its scale" {
  tab = open_tab("/")
  choose_below(tab)
  tab.type("Below the letter", "B+")
  expect tab.is_visible("8 reports")
  tab.click("Close")
  use_plain_letters(tab)
  choose_below(tab)
  expect tab.value("Below the letter") == "C"
  click_each(tab, ["Close", "Undo"])
  choose_below(tab)
  expect tab.value("Below the letter") == "B+" and tab.is_visible("8 reports")
}

test "a scale that has no C uses its lowest letter" {
  tab = open_small_class()
  tab.store(:local, "gradebook", saved(tab).replace(`"name":"C"`, `"name":"Pass"`))
  give(tab, 3, "M")
  choose_below(tab)
  expect tab.value("Below the letter") == "D" and reported(tab) == ["Cy"]
}

test "who fits follows another tab's marks, and a grade at the cutoff isn't below it" {
  tab = open_small_class()
  give(tab, 3, "E E E 60")
  tab.click("Progress report")
  choose_reports(tab, "Those below a letter")
  tab.type("Below the letter", "D")
  expect reported(tab) == [] and tab.is_visible("Nobody fits, so there's nothing to print.")
  expect tab.count(role(:button, "Print")) == 0
  give(open_tab("/"), 1, "2 13 45 80 M")
  expect tab.count(role(:button, "Print")) == 1
  expect reported(tab) == ["Ada"] and tab.texts(css(".course-grade b")) == ["58.2% F"]
}

test "reports have the grid's order, grades, letters and drops" {
  tab = open_tab("/")
  sort_by(tab, :grade)
  in_grid = grades(tab)
  dropped = tab.texts(css("#sheet .mark")).map(it => it.ends_with("dropped"))
  tab.click("Progress report")
  choose_reports(tab, "Everyone")
  expect in_grid.size == 20 and tab.texts(css(".course-grade b")) == in_grid
  expect tab.texts(css(".report tbody tr:not(.heading)")).map(it => it.contains("Dropped"))
    == dropped
}

test "a class with no students has no reports" {
  tab = open_small_class()
  create_class(tab, "Art")
  click_each(tab, ["More", "Progress reports…"])
  expect tab.is_visible("Nobody fits, so there's nothing to print.")
  tab.click("Close")
  expect tab.is_visible("Set up this class")
}

test "a printout has no buttons, forms or messages" {
  tab = open_small_class()
  tab.set_storage_full(true)
  press_each(tab, "4 5 tab")
  click_each(tab, ["Progress report", "Print", "Add a comment for Cy"])
  unsaved = "Your changes couldn't be saved on this device."
  expect tab.is_visible(unsaved)
  tab.set_printing(true)
  expect reported(tab) == ["Cy"] and not tab.is_visible(unsaved)
  expect tab.texts(css("#sheet, button, select, form, .toast")) == []
}

test "the preview fits a phone" {
  tab = open_tab("/")
  tab.resize(360, 740)
  tab.click("Progress report")
  choose_reports(tab, "Those below a letter")
  expect not tab.overflows_horizontally(css(".preview, .reports, .report"))
}
