// Turns a percentage into a letter.
import json { Json }
import ./numbers { Percent }

pub type Cutoff = Percent where 0 < it <= 100, "Enter a percentage above 0, and up to 100."

pub data Letter { key name: Text, cutoff: Cutoff }
pub Letter is Json

// The letter for a grade that's below every cutoff.
pub const failing = "F"

// The passing letters, with the highest first.
pub data Scale { letters: List<Letter> } where is_descending(letters)
pub Scale is Json

pub fn is_descending(letters: [Letter]) -> Bool {
  every at in 1..letters.size { letters[at].cutoff < letters[at - 1].cutoff }
}

fn scale_of(rows: [(Str, Cutoff)]) -> Scale {
  Scale { letters: rows.map(((name, cutoff)) => Letter { name, cutoff }) }
}

pub const plain = scale_of([("A", 90), ("B", 80), ("C", 70), ("D", 60)])

pub const plus_and_minus = scale_of([
  ("A", 93), ("A-", 90), ("B+", 87), ("B", 83), ("B-", 80), ("C+", 77), ("C", 73), ("C-", 70),
  ("D+", 67), ("D", 63), ("D-", 60),
])

// The highest letter that the grade has reached, or none if it's failing.
pub fn Scale.reached(self, grade: Percent) -> Letter? {
  claim if result is some(it) { @letters.has(it) and it.cutoff <= grade }
  claim every letter in @letters {
    if letter.cutoff <= grade { result is some(it) and letter.cutoff <= it.cutoff }
  }

  @letters.filter(letter => letter.cutoff <= grade).max_by(letter => letter.cutoff)
}

// The lowest letter that the grade hasn't reached, or none if it has the top one.
pub fn Scale.next(self, grade: Percent) -> Letter? {
  claim if result is some(it) { @letters.has(it) and it.cutoff > grade }
  claim every letter in @letters {
    if letter.cutoff > grade { result is some(it) and letter.cutoff >= it.cutoff }
  }

  @letters.filter(letter => letter.cutoff > grade).min_by(letter => letter.cutoff)
}

pub fn Scale.name_for(self, grade: Percent) -> Text { @reached(grade)?.name else failing }

test "a cutoff belongs to its letter" {
  expect [plain.name_for(89.9), plain.name_for(90), plain.name_for(140)] == ["B", "A", "A"]
  expect [plain.name_for(0), plain.name_for(59.9), plain.name_for(60)] == ["F", "F", "D"]
}

test "the next letter is the nearest one above" {
  expect plus_and_minus.next(83)?.name == "B+"
  expect plus_and_minus.next(12)?.name == "D-"
  expect plus_and_minus.next(93) is none
}
