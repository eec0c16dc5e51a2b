import ./helpers { category, student }
import ./marks { Mark }

test "a category goes by points, and the course by weights" {
  course = [category(25, [10, 40]), category(75, [100], first_id: 2)]

  // That's 25% of 30/50, and 75% of 90/100.
  expect report(course, student([:scored(10), :scored(20), :scored(90)])).percent == 82.5
}

test "missing work is a zero, and excused or ungraded work isn't" {
  course = [category(100, [10, 10])]
  expect report(course, student([:scored(8), :missing])).percent == 40
  expect report(course, student([:scored(8), each(:excused, :ungraded, :late(none))])).percent == 80
}

test "missing work and low scores can count for more, and excused or ungraded work can't" {
  course = [category(100, [10, 10], missing_percent: 50)]
  expect report(course, student([:scored(8), :missing])).percent == 65
  expect report(course, student([:scored(8), each(:excused, :ungraded, :late(none))])).percent == 80
  expect report(course, student([:scored(8), each(:scored(0), :late(0))])).percent == 65
}

test "a score counts for at least what an M would, after its late penalty" {
  course = [category(100, [10], late_penalty: 20, missing_percent: 50)]
  marks: List<Mark> = [:missing, :scored(3), :scored(5), :late(5), :late(6.25), :late(7)]
  expect marks.map(it => report(course, student([it])).percent) == [50, 50, 50, 50, 50, 56]
}

test "missing work is dropped only when that helps" {
  course = [category(100, [10, 10], drops: 1, missing_percent: 50)]
  expect report(course, student([:missing, :scored(8)])).dropped().map(work => work.id) == [0]
  expect report(course, student([:missing, :scored(3)])).dropped() == []
}

test "a category with nothing graded gives up its weight" {
  course = [category(25, [10]), category(75, [100], first_id: 1)]
  expect report(course, student([:scored(7), :excused])).percent == 70
}

test "there's no grade until something with weight is graded" {
  expect report([], student([])).percent is none
  expect report([category(100, [10])], student([:excused])).percent is none
  expect report([category(0, [10])], student([:scored(9)])).percent is none
}

test "excused work doesn't use up a drop" {
  grade =
    grade_category(category(100, [10, 10, 10], drops: 1), student([:excused, :scored(9), :missing]))
  expect grade.dropped().map(work => work.id) == [2]
  expect percent_of(grade.total) == 90
}

test "drops are chosen after the late penalty" {
  course = [category(100, [10, 10], drops: 1, late_penalty: 50)]
  expect report(course, student([:late(10), :scored(6)])).percent == 60
}

test "extra credit can take a grade past 100" {
  expect report([category(100, [10])], student([:scored(11)])).percent == 110
}

test "thirds that average to exactly 89.95 round up" {
  course = [category(50, [300]), category(50, [300], first_id: 1)]
  expect report(course, student([:scored(269.69), :scored(270.01)])).percent == 90
  expect report(course, student([:scored(269.68), :scored(270.01)])).percent == 89.9
}

test "the most extreme scores don't overflow" {
  course = [
    category(100, List.filled(500, 0.01), drops: 3),
    category(100, List.filled(500, 10_000), first_id: 500, drops: 3),
  ]
  expect report(course, student(List.filled(1000, :scored(10_000)))).percent == 50_000_050
}

// Counted in billionths, this many points don't fit in an Int.
test "a category of ten thousand top scores doesn't overflow" {
  course = [category(100, List.filled(10_000, 10_000))]
  expect report(course, student(List.filled(10_000, :scored(10_000)))).percent == 100
}
