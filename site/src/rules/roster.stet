// Reads students' names.
import unicode

// Takes a name from each line. A spreadsheet's tabs become spaces, which joins first and last
// names.
pub fn read_names(text: Str) -> List<Text> {
  text.lines().map(line => unicode.words(line).join(" ")).filter(name => not name.is_empty())
}

// What a sort by last name compares.
pub fn last_name_first(name: Str) -> Text {
  plain = without_suffix(unicode.trim(name))
  "{last_name(plain)} {plain}"
}

fn without_suffix(name: Str) -> Text {
  undotted = name.strip_suffix(".") else name
  for suffix in ["Jr", "Sr", "II", "III", "IV"] {
    before = undotted.strip_suffix(suffix) else continue
    rest = unicode.trim(unicode.trim(before).strip_suffix(",") else before)

    // With no space or comma before it, it's just the end of a longer word.
    if rest != before and not rest.is_empty() { return rest }
  }

  name
}

// That's what comes before a comma, or else the last word.
fn last_name(name: Str) -> Text {
  if name.cut(',') is (before, some(_)) { before } else { unicode.words(name).last() else name }
}

expect read_names(" Ada\tByron \r\n\n  \nZoë Li") == ["Ada Byron", "Zoë Li"]

expect [last_name("Ada K. Byron"), last_name("de la Cruz, Ana"), last_name("Cy")]
  == ["Byron", "de la Cruz", "Cy"]
