// The order by last name.
//
// A final Jr, Sr, II, III or IV is ignored. The last name is then what comes before a comma, or
// else the last word. Last names are compared alone, without capitals, in the order of the
// teacher's language. So Le comes before Le Blanc, LOPEZ is Lopez, and López comes after every
// Lopez. Students who share one go by the rest of their names, and any who still tie stay as they
// were.
import locale
import unicode
import ./course { Student }

data Name { last: Text, rest: Text }

pub fn sort(edit students: List<Student>) {
  claim is_permutation(students, old students)

  // The second sort keeps the first one's order among those who share a last name.
  locale.sort_by(edit students, it => split(it.name).rest)
  locale.sort_by(edit students, it => unicode.lower(split(it.name).last))
}

fn split(name: Str) -> Name {
  plain = without_suffix(unicode.trim(name))
  if plain.cut(',') is (before, some(after)) {
    return Name { last: unicode.words(before).join(" "), rest: unicode.words(after).join(" ") }
  }

  var words = unicode.words(plain)
  last = words.pop() else ""
  Name { last, rest: words.join(" ") }
}

fn without_suffix(name: Str) -> Text {
  undotted = name.strip_suffix(".") else name
  for suffix in ["Jr", "Sr", "II", "III", "IV"] {
    before = undotted.strip_suffix(suffix) else continue
    rest = unicode.trim(unicode.trim(before).strip_suffix(",") else before)

    // With no space or comma before it, it's just the end of a longer word.
    if rest != before and not rest.is_empty() { return rest }
  }

  name
}

expect split("Ada K. Byron") == Name { last: "Byron", rest: "Ada K." }
expect split("de la Cruz, Ana") == Name { last: "de la Cruz", rest: "Ana" }
expect split("Cy") == Name { last: "Cy", rest: "" }
