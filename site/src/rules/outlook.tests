import ./helpers { category, student }
import ./marks { Mark }

fn needed(categories: [Category], marks: [Mark], target: Percent) -> WholePercent? {
  (outlook(categories, student(marks)) else panic("some work remains")).needed(target)
}

fn is_called_safe(categories: [Category], marks: [Mark], cutoff: Percent) -> Bool {
  is_safe(categories, student(marks), cutoff)
}

test "a final that isn't graded yet brings its weight with it" {
  course = [category(60, [100]), category(40, [200], first_id: 1)]

  // 60% of 86 is 51.6, and 40% of 96 is the other 38.4.
  expect needed(course, [:scored(86)], 90) == 96
}

test "the score that's needed allows for a drop that it would unlock" {
  // Without the drop, even full marks would only make 75%.
  expect needed([category(100, [10, 10], drops: 1)], [:scored(5)], 80) == 80
}

test "late work that's waiting for its score will lose its penalty" {
  expect needed([category(100, [10, 10], late_penalty: 20)], [:scored(8), :late(none)], 80) == 100
}

test "a letter can be out of reach, or take 0%" {
  course = [category(100, [90, 10])]
  expect needed(course, [:scored(72)], 90) is none
  expect needed(course, [:scored(72)], 70) == 0
}

test "a letter that takes 0% is safe, unless it takes a floor or a category is left out" {
  expect is_called_safe([category(100, [90, 10])], [:scored(72)], 70)

  lifted = [category(100, [90, 10], missing_percent: 50)]
  expect needed(lifted, [:scored(72)], 75) == 0 and not is_called_safe(lifted, [:scored(72)], 75)

  early = [category(100, [90, 10]), category(10, [], first_id: 2)]
  expect needed(early, [:scored(72)], 70) == 0 and not is_called_safe(early, [:scored(72)], 70)
}

test "missing, excused and weightless work doesn't remain" {
  course = [category(100, [10, 10]), category(0, [10], first_id: 2)]
  expect outlook(course, student([:missing, :excused])) is none
}

test "the points that are needed round up to a hundredth" { expect points_for(33, 2.5) == 0.83 }

fn grade(categories: [Category], marks: [Mark]) -> Percent {
  grading.report(categories, student(marks)).percent else panic("some work is graded")
}

test "uneven scores above what's needed reach the letter, though they move the drop" {
  course = [category(100, [10, 10, 40], drops: 1)]
  expect needed(course, [:scored(10)], 90) == 80

  // The first keeps 10/10 and 8/10, and the second 10/10 and 39/40.
  expect grade(course, [:scored(10), :scored(8), :scored(33)]) == 90
  expect grade(course, [:scored(10), :scored(8), :scored(39)]) == 98
}

test "the score needed may not be enough if some of the work turns out late or excused" {
  course = [category(100, [10, 10, 10], late_penalty: 10)]
  expect needed(course, [:scored(6)], 80) == 90
  expect grade(course, [:scored(6), :scored(9), :late(9)]) == 77
  expect grade(course, [:scored(6), :scored(9), :excused]) == 75
}

test "a safe letter survives every kind of mark on the remaining work" {
  course = [
    category(90, [50, 10, 10], drops: 1, late_penalty: 100),
    category(10, [10], first_id: 3),
  ]
  outcomes: List<Mark> = [
    :ungraded, :excused, :missing, :late(none), :late(10), :scored(0), :scored(10),
  ]

  // With zeros, that's 90% of 50/60.
  expect needed(course, [:scored(50)], 75) == 0 and needed(course, [:scored(50)], 75.1) == 1
  expect is_called_safe(course, [:scored(50)], 75)
  expect not is_called_safe(course, [:scored(50)], 75.1)
  for first in outcomes {
    for second in outcomes {
      for third in outcomes {
        expect grade(course, [:scored(50), first, second, third]) >= 75
      }
    }
  }
}

test "less than the score needed falls short, even if the work goes missing" {
  course = [category(100, [10, 10], missing_percent: 50)]
  expect needed(course, [:scored(10)], 75) == 0 and needed(course, [:scored(10)], 75.1) == 51
  expect grade(course, [:scored(10), each(:scored(0), :scored(1.9), :scored(5), :missing)]) == 75
}

test "whatever the floors, no way for the remaining work to go loses a safe letter" {
  floors: List<WholePercent> = [0, 50, 100]
  course = [
    category(40, [5, 20, 50], drops: each(0, 1), missing_percent: each(floors)),
    category(60, [100, 100], first_id: 3, late_penalty: 70, missing_percent: each(floors)),
  ]
  outcomes: List<Mark> = [:ungraded, :excused, :missing, :late(5), :scored(0)]
  (pop, midterm) = (each(Mark.scored(0), :scored(5)), each(Mark.excused, :missing, :scored(20)))
  now = student([pop, :ungraded, :late(none), midterm])
  expect outlook(course, now) is not none
  for first in outcomes {
    for second in outcomes {
      for third in outcomes {
        better = grade(course, [pop, first, second, midterm, third]) + 0.1
        expect not is_safe(course, now, better)
      }
    }
  }
}
