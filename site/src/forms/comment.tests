import test_tabs { css, open_tab }
import ../helpers {
  choose_reports, click_each, comments, names, open_report, open_small_class, press_each, reported,
  row, sort_by, write_comment,
}

with test_tabs

const written = "Much improved.\nEmail me <any time>."
const shown = "Much improved. Email me <any time>."

test "a comment is on one report, just as it's written, and typing it marks nothing" {
  tab = open_small_class()
  marks = [row(tab, 1), row(tab, 2), row(tab, 3)]
  tab.click("Progress report")
  choose_reports(tab, "Everyone")
  write_comment(tab, "Ben", shown)
  one_line = tab.bounding_box(css(".comment p")).height
  write_comment(tab, "Ben", written)
  expect comments(tab) == [shown]
  expect tab.texts(css("[aria-label='Report for Ben'] .comment p")) == [shown]
  expect tab.bounding_box(css(".comment p")).height > one_line * 1.9
  expect tab.is_focused("Edit the comment for Ben")
  tab.press("escape")
  expect [row(tab, 1), row(tab, 2), row(tab, 3)] == marks
}

test "a comment stays with its student through a sort, a rename and a reload" {
  tab = open_small_class()
  open_report(tab, "Ben")
  write_comment(tab, "Ben", written)
  tab.click("Close")
  sort_by(tab, :grade)
  tab.click("Edit Ben")
  tab.type("Name", "Benji")
  tab.click("Save")
  tab.reload()
  open_report(tab, "Benji")
  tab.click("Edit the comment for Benji")
  expect tab.value("Comment") == written

  tab.press("escape")
  expect reported(tab) == ["Benji"] and comments(tab) == [shown]
}

test "500 characters can be saved, however many bytes they take, and 501 can't" {
  set_time_limit(120s)
  longest = "é".repeat(499) + "🙂"
  tab = open_small_class()
  tab.click("Progress report")
  write_comment(tab, "Cy", longest)
  tab.click("Edit the comment for Cy")
  tab.press("x")
  expect tab.texts(css("#comment-size")) == ["501 of 500 characters, which is too long to save"]
  expect tab.is_disabled("Save")
  tab.click("Cancel")
  expect comments(tab) == [longest]
}

test "a blank comment is none" {
  tab = open_small_class()
  tab.click("Progress report")
  write_comment(tab, "Cy", "Good.")
  write_comment(tab, "Cy", each("", " \n "))
  expect tab.count(css(".comment")) == 0 and tab.is_visible("Add a comment for Cy")
}

test "comments that are written in two tabs at once are both kept" {
  tab = open_small_class()
  open_report(tab, "Ben")
  choose_reports(tab, "Everyone")
  tab.click("Add a comment for Ben")
  tab.type("Comment", "Mine.")
  other = open_tab("/")
  open_report(other, "Ada")
  write_comment(other, "Ada", "Theirs.")
  tab.click("Save")
  expect comments(tab) == ["Theirs.", "Mine."]

  tab.click("Edit the comment for Ada")
  write_comment(other, "Ada", "Changed.")
  tab.click("Save")
  expect comments(tab) == ["Changed.", "Mine."]
}

test "removing a student who has a comment asks first, and Undo brings both back" {
  (name, detail) =
    each(("Cy", "Your comment will go too."), ("Ben", "4 marks and your comment will go too."))
  tab = open_small_class()
  open_report(tab, name)
  write_comment(tab, name, "Good.")
  click_each(tab, ["Close", "Edit {name}", "Remove"])
  expect tab.is_visible("Remove {name}?") and tab.is_visible(detail)
  tab.click("Remove student")
  expect names(tab).size == 2
  tab.click("Undo")
  open_report(tab, name)
  expect comments(tab) == ["Good."]
}

test "a yes doesn't cover a comment that another tab adds meanwhile" {
  tab = open_small_class()
  tab.press("up")
  click_each(tab, ["Edit Ben", "Remove"])
  other = open_tab("/")
  open_report(other, "Ben")
  write_comment(other, "Ben", "Good.")
  tab.click("Remove student")
  expect tab.is_visible("4 marks and your comment will go too.") and comments(other) == ["Good."]
  other.click("Edit the comment for Ben")
  tab.click("Remove student")
  expect reported(other) == [] and other.count(css("form")) == 0
}

test "Undo takes a comment back from the grid, and says so" {
  tab = open_small_class()
  open_report(tab, "Ben")
  write_comment(tab, "Ben", "Good.")
  press_each(tab, "escape ctrl+z")
  expect tab.is_visible("Took away a comment for Ben.")
  tab.click("Progress report")
  expect comments(tab) == []
  press_each(tab, "escape ctrl+shift+z")
  expect tab.is_visible("Brought back a comment for Ben.")
}

test "in the preview, Undo and Redo stop short of a mark" {
  tab = open_small_class()
  tab.press("m")
  tab.click("Progress report")
  write_comment(tab, "Cy", "Good.")
  press_each(tab, "escape e ctrl+z")
  tab.click("Progress report")
  press_each(tab, "ctrl+z ctrl+z")
  expect comments(tab) == [] and row(open_tab("/"), 3)[0] == "M"
  press_each(tab, "ctrl+shift+z ctrl+shift+z")
  expect comments(tab) == ["Good."] and row(open_tab("/"), 3)[0] == "M"

  // The steps that it refused are still there.
  press_each(tab, "escape ctrl+shift+z")
  expect row(tab, 3)[0] == "E"
  press_each(tab, "ctrl+z ctrl+z ctrl+z")
  expect row(tab, 3)[0] == ""
}

test "nor do they change a comment that's out of sight" {
  tab = open_small_class()
  open_report(tab, "Ben")
  write_comment(tab, "Ben", "Good.")
  tab.press("escape")
  open_report(tab, "Ada")
  tab.press("ctrl+z")
  choose_reports(tab, "Everyone")
  expect comments(tab) == ["Good."]
}

test "the teacher is told if a comment can't be saved" {
  tab = open_small_class()
  open_report(tab, "Ben")
  tab.set_storage_full(true)
  write_comment(tab, "Ben", "Good.")
  expect tab.is_visible("Your changes couldn't be saved on this device.")
}
