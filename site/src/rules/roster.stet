// Reads students' names.
import unicode

// Takes a name from each line. A spreadsheet's tabs become spaces, which joins first and last
// names.
pub fn read_names(text: Str) -> List<Text> {
  text.lines().map(line => unicode.words(line).join(" ")).filter(name => not name.is_empty())
}

// What a sort by last name compares, one part at a time.
pub data Name { last: Text, rest: Text }

// The last name is what comes before a comma, or else the last word.
pub fn split(name: Str) -> Name {
  plain = without_suffix(unicode.trim(name))
  if plain.cut(',') is (before, some(after)) {
    return Name { last: unicode.words(before).join(" "), rest: unicode.words(after).join(" ") }
  }

  var words = unicode.words(plain)
  last = words.pop() else ""
  Name { last, rest: words.join(" ") }
}

fn without_suffix(name: Str) -> Text {
  undotted = name.strip_suffix(".") else name
  for suffix in ["Jr", "Sr", "II", "III", "IV"] {
    before = undotted.strip_suffix(suffix) else continue
    rest = unicode.trim(unicode.trim(before).strip_suffix(",") else before)

    // With no space or comma before it, it's just the end of a longer word.
    if rest != before and not rest.is_empty() { return rest }
  }

  name
}

expect read_names(" Ada\tByron \r\n\n  \nZoë Li") == ["Ada Byron", "Zoë Li"]

expect split("Ada K. Byron") == Name { last: "Byron", rest: "Ada K." }
expect split("de la Cruz, Ana") == Name { last: "de la Cruz", rest: "Ana" }
expect split("Cy") == Name { last: "Cy", rest: "" }
