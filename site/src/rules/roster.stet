// Reads students' names.
import unicode

// Takes a name from each line. A spreadsheet's tabs become spaces, which joins first and last
// names.
pub fn read_names(text: Str) -> List<Text> {
  text.lines().map(line => unicode.words(line).join(" ")).filter(name => not name.is_empty())
}

expect read_names(" Ada\tByron \r\n\n  \nZoë Li") == ["Ada Byron", "Zoë Li"]
