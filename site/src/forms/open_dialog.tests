// What an open form does when another tab changes the class.
import test_tabs { BrowserTab, css, open_tab }
import ../helpers { begin_assignment, click_each, create_class, open_small_class, saved }

with test_tabs

type Form = categories | assignment | student | class | scale

table Field    | form: Form  | label: Str                        | typed: Str {
  category     | :categories | "Name of category 1"              | "Checks"
  weight       | :categories | "Weight of category 1"            | "12.25"
  other_weight | :categories | "Weight of category 2"            | "33.75"
  drops        | :categories | "Scores to drop in category 1"    | "2"
  penalty      | :categories | "Late penalty in category 1"      | "25"
  missing      | :categories | "Missing counts as in category 1" | "50"
  assignment   | :assignment | "Name"                            | "Plants"
  possible     | :assignment | "Points possible"                 | "7.25"
  moved        | :assignment | "Category"                        | "2"
  student      | :student    | "Name"                            | "Cyrus"
  class        | :class      | "Name"                            | "Botany"
  cutoff       | :scale      | "Lowest A"                        | "92.5"
  other_cutoff | :scale      | "Lowest D"                        | "55.5"
}

fn open(tab: BrowserTab, form: Form) {
  clicks: List<Text> = match form {
    :categories => ["Weights and drops"]
    :assignment => ["Edit Pop"]
    :student => ["Edit Cy"]
    :class => [css("h1 button"), "Rename or delete this class…"]
    :scale => ["More", "Letter scale…"]
  }

  click_each(tab, clicks)
}

fn change(tab: BrowserTab, field: Field) {
  open(tab, field.form)
  tab.type(field.label, field.typed)
  tab.click("Save")
}

test "saving a form that wasn't touched changes nothing" {
  theirs = each(Field.all)
  tab = open_small_class()
  open(tab, theirs.form)
  change(open_tab("/"), theirs)
  before = saved(tab)
  expect tab.value(theirs.label) == theirs.typed
  tab.click("Save")
  expect saved(tab) == before
}

test "changes to two fields of a form, in two tabs, are both kept" {
  (mine, theirs) = (each(Field.all), each(Field.all))
  if mine == theirs or mine.form != theirs.form { return }
  tab = open_small_class()
  start = saved(tab)
  open(tab, mine.form)
  tab.type(mine.label, mine.typed)
  change(open_tab("/"), theirs)
  tab.click("Save")
  from_two_tabs = saved(tab)

  tab.store(:local, "gradebook", start)
  open(tab, mine.form)
  for field in [mine, theirs] { tab.type(field.label, field.typed) }
  tab.click("Save")
  expect from_two_tabs == saved(tab) and from_two_tabs != start
}

test "another tab doesn't replace what has been typed" {
  field = each(Field.all.filter(it => it != :moved))
  tab = open_small_class()
  open(tab, field.form)
  tab.type(field.label, "95")
  change(open_tab("/"), field)
  expect tab.value(field.label) == "95"
}

test "the scale's form follows a change to more letters, and back to fewer" {
  tab = open_small_class()
  open(tab, :scale)
  other = open_tab("/")
  for (start_from, count) in [("Plus and minus", 11), ("Plain letters", 4)] {
    open(other, :scale)
    other.click(start_from)
    other.click("Save")
    expect tab.count(css("dialog input")) == count
  }
}

test "a form closes if another tab deletes what it's for" {
  (form, delete) = each((Form.assignment, "Delete"), (Form.student, "Remove"))
  tab = open_small_class()
  open(tab, form)
  other = open_tab("/")
  open(other, form)
  other.click(delete)
  if form == :assignment { other.click("Delete assignment") }
  expect tab.count(css("dialog")) == 0 and tab.is_focused(css("#sheet"))
}

test "a yes still deletes what another tab has renamed meanwhile" {
  (field, delete, accept, message) = each(
    (Field.assignment, "Delete", "Delete assignment", "Deleted Pop. Undo brings it back."),
    (Field.student, "Remove", "Remove student", "Removed Cyrus. Undo brings them back."),
  )
  tab = open_small_class()
  tab.press("m")
  open(tab, field.form)
  tab.click(delete)
  change(open_tab("/"), field)
  tab.click(accept)
  expect tab.is_visible(message) and not saved(tab).contains(field.typed)
}

// Its categories are Homework, Quizzes and Tests, and any of them can be deleted.
fn open_new_class() -> BrowserTab {
  tab = open_small_class()
  create_class(tab, "Art")
  tab
}

fn delete_homework(tab: BrowserTab) {
  open(tab, :categories)
  tab.click("Delete category 1")
  tab.click("Save")
}

test "a form doesn't bring back a category, or leave out a new one" {
  tab = open_new_class()
  open(tab, :categories)
  tab.click("Delete category 3")
  other = open_tab("/")
  delete_homework(other)
  open(other, :categories)
  other.click("Add category")
  other.type("Name of category 3", "Labs")
  other.type("Weight of category 3", "70")
  other.click("Save")
  expect tab.is_visible("The weights add up to 100%.")
  tab.click("Save")
  expect tab.is_visible("Quizzes 30% · Labs 70%")
}

test "two tabs can't delete every category between them" {
  tab = open_new_class()
  open(tab, :categories)
  for _ in 0..2 { tab.click("Delete category 2") }
  delete_homework(open_tab("/"))
  expect tab.is_disabled("Save")
}

test "an assignment waits for another category if its own is deleted" {
  tab = open_new_class()
  begin_assignment(tab, "Sketch")
  delete_homework(open_tab("/"))
  expect tab.is_disabled("Add")
  tab.type("Category", "Tests")
  tab.click("Add")
  expect tab.is_visible("It has 1 assignment.")
}
