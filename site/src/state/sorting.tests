import random
import test_tabs
import ../helpers {
  add_students, current_cell, names, open_class, open_small_class, press_each, row, sort_by,
}
import ../rules/book { Book }
import ../rules/course { Category }

with test_tabs

test "the cursor follows its student through a sort, and rows then stay put" {
  tab = open_small_class()
  tab.press("up")
  sort_by(tab, :grade)
  expect names(tab) == ["Ben", "Ada", "Cy"] and current_cell(tab) == (1, 1)
  press_each(tab, "9 9 enter")
  expect names(tab) == ["Ben", "Ada", "Cy"] and row(tab, 1)[0] == "99"
}

test "names sort by their last word, or as they're written" {
  tab = open_small_class()
  add_students(tab, ["Di Abara"])
  sort_by(tab, :last_name)
  expect names(tab) == ["Di Abara", "Ada", "Ben", "Cy"]
  sort_by(tab, :whole_name)
  expect names(tab) == ["Ada", "Ben", "Cy", "Di Abara"]
}

test "a Jr. or a III isn't taken for a last name, and is still shown" {
  var book = Book(1, "Art")
  book.add_assignment(book.add_category(Category { id: 0, name: "Work", weight: 100 }), "Sketch", 5)
  for name in ["Ed Moss, Jr.", "Cy Young III", "Al King Jr.", "Bo Kane", "Di Lee"] {
    book.add_student(name)
  }

  tab = open_class(book)
  sort_by(tab, :last_name)
  expect names(tab) == ["Bo Kane", "Al King Jr.", "Di Lee", "Ed Moss, Jr.", "Cy Young III"]
}

fn sorted_by_last_name(added: [Text]) -> List<Text> {
  tab = open_small_class()
  add_students(tab, added)
  sort_by(tab, :last_name)
  expect names(tab)[..3] == ["Ada", "Ben", "Cy"]
  names(tab)[3..]
}

test "Le comes before Le Blanc, and no other name comes between two students named Lopez" {
  added: List<Text> = [
    "Lopez Garcia, Ben", "Lopez, Zoe", "Le Blanc, Paul", "Maria Lopez", "Le, Minh", "Lopez, Ana",
  ]
  expect sorted_by_last_name(added) == [
    "Le, Minh", "Le Blanc, Paul", "Lopez, Ana", "Maria Lopez", "Lopez, Zoe", "Lopez Garcia, Ben",
  ]
}

fn ways_to_write(first: Str, last: Str) -> List<Text> {
  var ways: List<Text> = ["{last}, {first}", "{last},{first}", "{last} , {first} III"]
  if not last.has(' ') { ways += ["{first} {last}", "{first} {last}, Jr."] }
  ways + ways.map(it => it.replace(last, last.upper_ascii()))
}

test "students sort by last name and then by the rest, however each name is written" {
  var rng = random.new(each(1..=10))
  var in_order = List<Text>()
  for last in ["de la Cruz", "Le", "Le Blanc", "Lee", "Lopez", "Lopez Garcia", "Lopez-Ruiz"] {
    for first in ["Ana", "Ana Sofia", "Anabel", "Émile", "Maria", "Zoe"] {
      ways = ways_to_write(first, last)
      in_order.push(ways[rng.below(ways.size)])
    }
  }

  var shuffled = copy in_order
  rng.shuffle(edit shuffled)
  expect sorted_by_last_name(shuffled) == in_order
}

test "capitals don't part a last name and an accent does, and one Undo takes back the sort" {
  tab = open_small_class()
  add_students(tab, [
    "Ana López", "Zoe Lopez", "Ben LOPEZ", "Lopez Garcia, Al", "Cruz, Ed", "de la Cruz, Ana",
  ])
  before = names(tab)
  sort_by(tab, :last_name)
  expect names(tab) == [
    "Ada", "Ben", "Cruz, Ed", "Cy", "de la Cruz, Ana", "Ben LOPEZ", "Zoe Lopez", "Ana López",
    "Lopez Garcia, Al",
  ]
  tab.click("Undo")
  expect names(tab) == before
}
