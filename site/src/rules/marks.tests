import ./helpers { category }

test "scores and letters are read as a teacher would type them" {
  expect parse("8") == :scored(8)
  expect parse(" 8.25 ") == :scored(8.25)
  expect parse(".5") == :scored(0.5)
  expect parse("7,5") == :scored(7.5)
  expect parse("8l") == :late(8)
  expect parse("8 L") == :late(8)
  expect parse("L") == :late(none)
  expect parse("m") == :missing
  expect parse("Excused") == :excused
  expect parse("  ") == :ungraded
}

test "anything else is refused" {
  expect parse(each("-1", "8.255", "1,000", "10001", "8m", "1e2", "x", ".", "8/10", "ll")) is none
}

test "a mark reads back from its text" (mark: Mark) { expect parse(mark.text()) == mark }

test "a late penalty comes off the score, and only off late work" {
  exams = category(100, [50], late_penalty: 10)
  expect Mark.late(45).earned(exams, exams.assignments[0]) == 40.5
  expect Mark.late(0.05).earned(exams, exams.assignments[0]) == 0.05
  expect Mark.scored(45).earned(exams, exams.assignments[0]) == 45
}

test "missing work gets its percentage, rounded up, with no late penalty" {
  exams = category(100, [100, 7.5, 0.01, 10_000], late_penalty: 10, missing_percent: 33)
  expect exams.assignments.map(work => Mark.missing.earned(exams, work)) == [33, 2.48, 0.01, 3300]
}

test "extra credit is what's above the points possible, before any penalty" {
  work = category(100, [50], late_penalty: 10).assignments[0]
  expect each(Mark.scored(50.01), :late(50.01)).extra_credit(work) == 0.01
  expect each(Mark.scored(50), :late(50), :late(none), :missing).extra_credit(work) is none
}

test "a new score leaves late work late" {
  expect Mark.late(none).with_points(7) == :late(7)
  expect Mark.missing.with_points(7) == :scored(7)
}
