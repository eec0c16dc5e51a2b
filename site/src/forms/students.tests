import random
import test_tabs { css, open_tab }
import ../helpers {
  add_students, current_cell, grades, names, open_class, open_small_class, press_each, row, saved,
  sort_by,
}
import ../rules/book { Book }
import ../rules/course { Category }

with test_tabs

test "a pasted roster is added, and is ready for scores" {
  tab = open_small_class()
  tab.click("Add students")
  expect tab.is_disabled("Add 0 students")
  tab.type(css("textarea"), "Di\tAbara\n\nEd Young\n")
  tab.click("Add 2 students")
  press_each(tab, "3 enter")
  expect names(tab) == ["Ada", "Ben", "Cy", "Di Abara", "Ed Young"] and row(tab, 4)[0] == "3"
}

test "a student is renamed, unless the form is canceled" {
  tab = open_small_class()
  tab.click("Edit Cy")
  tab.type("Name", "Wrong")
  tab.press("escape")
  tab.click("Edit Cy")
  expect tab.value("Name") == "Cy"
  tab.type("Name", " Cyrus ")
  tab.press("enter")
  expect names(tab) == ["Ada", "Ben", "Cyrus"]
}

test "Undo brings back a removed student, with their marks" {
  tab = open_small_class()
  tab.press("up")
  tab.click("Edit Ben")
  tab.click("Remove")
  expect tab.is_visible("Remove Ben?") and tab.is_visible("4 marks will go too.")
  tab.click("Remove student")
  expect names(tab) == ["Ada", "Cy"] and tab.is_focused(css("#sheet"))
  tab.press("ctrl+z")
  expect row(tab, 2) == ["M dropped", "E", "40", "70L", ""] and grades(tab)[1] == "69.8% D"
}

test "removing a student asks about any kind of mark, and canceling changes nothing" {
  tab = open_small_class()
  press_each(tab, each("m", "e", "l", "0 enter", "4 l enter"))
  before = saved(tab)
  tab.click("Edit Cy")
  tab.click("Remove")
  expect tab.is_visible("1 mark will go too.")
  tab.press("escape")
  expect saved(tab) == before and tab.value("Name") == "Cy"
}

test "a student with no marks is removed without a question" {
  tab = open_small_class()
  tab.click("Edit Cy")
  tab.click("Remove")
  expect names(tab) == ["Ada", "Ben"] and tab.count(css("dialog")) == 0
}

test "a yes doesn't cover a mark that another tab adds meanwhile" {
  tab = open_small_class()
  tab.press("m")
  tab.click("Edit Cy")
  tab.click("Remove")
  open_tab("/").press("e")
  tab.click("Remove student")
  expect tab.is_visible("2 marks will go too.") and names(open_tab("/")).size == 3
  tab.click("Remove student")
  expect names(tab) == ["Ada", "Ben"]
}

test "the question goes if another tab removes its student" {
  tab = open_small_class()
  other = open_tab("/")
  for it in [tab, other] {
    it.press("up")
    it.click("Edit Ben")
    it.click("Remove")
  }

  other.click("Remove student")
  expect tab.count(css("dialog")) == 0 and names(tab) == ["Ada", "Cy"]
}

test "a yes doesn't reach another class that has the same ids" {
  tab = open_small_class()
  tab.press("up")
  tab.click("Edit Ben")
  tab.click("Remove")
  twin = saved(tab).replace(`"id":1,"name":"Biology"`, `"id":0,"name":"Twin"`)
  tab.store(:local, "gradebook", twin, is_heard: false)
  tab.click("Remove student")
  expect tab.is_visible("Twin") and saved(tab) == twin
}

test "a half-typed score goes to nobody else if another tab removes its student" {
  first = open_small_class()
  first.press("4")
  second = open_tab("/")
  second.click("Edit Cy")
  second.click("Remove")
  first.press("enter")
  expect names(first) == ["Ada", "Ben"] and row(first, 2)[0] == "M dropped"
}

test "the cursor follows its student through a sort, and rows then stay put" {
  tab = open_small_class()
  tab.press("up")
  sort_by(tab, :grade)
  expect names(tab) == ["Ben", "Ada", "Cy"] and current_cell(tab) == (1, 1)
  press_each(tab, "9 9 enter")
  expect names(tab) == ["Ben", "Ada", "Cy"] and row(tab, 1)[0] == "99"
}

test "names sort by their last word, or as they're written" {
  tab = open_small_class()
  add_students(tab, ["Di Abara"])
  sort_by(tab, :last_name)
  expect names(tab) == ["Di Abara", "Ada", "Ben", "Cy"]
  sort_by(tab, :whole_name)
  expect names(tab) == ["Ada", "Ben", "Cy", "Di Abara"]
}

test "a roster from a web page may have no-break spaces" {
  tab = open_small_class()
  tab.click("Add students")
  tab.type(css("textarea"), "Di\u{a0}Abara\n\u{a0}\n\u{3000}")
  tab.click("Add 1 student")
  sort_by(tab, :last_name)
  expect names(tab) == ["Di Abara", "Ada", "Ben", "Cy"]
}

test "a Jr. or a III isn't taken for a last name, and is still shown" {
  var book = Book(1, "Art")
  book.add_assignment(book.add_category(Category { id: 0, name: "Work", weight: 100 }), "Sketch", 5)
  for name in ["Ed Moss, Jr.", "Cy Young III", "Al King Jr.", "Bo Kane", "Di Lee"] {
    book.add_student(name)
  }

  tab = open_class(book)
  sort_by(tab, :last_name)
  expect names(tab) == ["Bo Kane", "Al King Jr.", "Di Lee", "Ed Moss, Jr.", "Cy Young III"]
}

fn sorted_by_last_name(added: [Text]) -> List<Text> {
  tab = open_small_class()
  add_students(tab, added)
  sort_by(tab, :last_name)
  expect names(tab)[..3] == ["Ada", "Ben", "Cy"]
  names(tab)[3..]
}

test "Le comes before Le Blanc, and no other name comes between two students named Lopez" {
  added: List<Text> = [
    "Lopez Garcia, Ben", "Lopez, Zoe", "Le Blanc, Paul", "Maria Lopez", "Le, Minh", "Lopez, Ana",
  ]
  expect sorted_by_last_name(added) == [
    "Le, Minh", "Le Blanc, Paul", "Lopez, Ana", "Maria Lopez", "Lopez, Zoe", "Lopez Garcia, Ben",
  ]
}

fn ways_to_write(first: Str, last: Str) -> List<Text> {
  var ways: List<Text> = ["{last}, {first}", "{last},{first}", "{last} , {first} III"]
  if not last.has(' ') { ways += ["{first} {last}", "{first} {last}, Jr."] }
  ways + ways.map(it => it.replace(last, last.upper_ascii()))
}

test "students sort by last name and then by the rest, however each name is written" {
  var rng = random.new(each(1..=10))
  var in_order = List<Text>()
  for last in ["de la Cruz", "Le", "Le Blanc", "Lee", "Lopez", "Lopez Garcia", "Lopez-Ruiz"] {
    for first in ["Ana", "Ana Sofia", "Anabel", "Émile", "Maria", "Zoe"] {
      ways = ways_to_write(first, last)
      in_order.push(ways[rng.below(ways.size)])
    }
  }

  var shuffled = copy in_order
  rng.shuffle(edit shuffled)
  expect sorted_by_last_name(shuffled) == in_order
}

test "the form is out of sight behind the question, and comes back as it was" {
  tab = open_small_class()
  tab.press("up")
  tab.click("Edit Ben")
  tab.type("Name", "Benji")
  tab.click("Remove")
  expect tab.is_visible("Remove Ben?") and not tab.is_visible(css("form h2"))
  tab.press("escape")
  expect tab.is_visible(css("form h2")) and tab.value("Name") == "Benji"
  expect tab.is_focused("Remove")
}
