import ./helpers { category, student }
import ./marks { Mark }

fn needed(categories: [Category], marks: [Mark], target: Percent) -> WholePercent? {
  (outlook(categories, student(marks)) else panic("some work remains")).needed(target)
}

test "a final that isn't graded yet brings its weight with it" {
  course = [category(60, [100]), category(40, [200], first_id: 1)]

  // 60% of 86 is 51.6, and 40% of 96 is the other 38.4.
  expect needed(course, [:scored(86)], 90) == 96
}

test "the score that's needed allows for a drop that it would unlock" {
  // Without the drop, even full marks would only make 75%.
  expect needed([category(100, [10, 10], drops: 1)], [:scored(5)], 80) == 80
}

test "late work that's waiting for its score will lose its penalty" {
  expect needed([category(100, [10, 10], late_penalty: 20)], [:scored(8), :late(none)], 80) == 100
}

test "a letter can be out of reach, or already safe" {
  course = [category(100, [90, 10])]
  expect needed(course, [:scored(72)], 90) is none
  expect needed(course, [:scored(72)], 70) == 0
}

test "missing, excused and weightless work doesn't remain" {
  course = [category(100, [10, 10]), category(0, [10], first_id: 2)]
  expect outlook(course, student([:missing, :excused])) is none
}

test "the points that are needed round up to a hundredth" { expect points_for(33, 2.5) == 0.83 }
