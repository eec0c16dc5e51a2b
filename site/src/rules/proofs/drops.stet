// Why the choice in drops.stet is the best one.
//
// A choice beats a grade just when the pulls of the scores that it keeps add up to more than zero.
// Dropping the most negative pulls leaves the highest sum, so if that doesn't beat the grade, no
// choice does.
part of drops

spec fn sum_left(pulls: [i128], picked: [Bool]) -> Int {
  require picked.size == pulls.size

  last = pulls.size - 1
  if last < 0 { return 0 }
  sum_left(pulls[..last], picked[..last]) + if picked[last] { 0 } else { pulls[last] }
}

spec fn are_lowest(pulls: [i128], picked: [Bool]) -> Bool {
  picked.size == pulls.size and every i in 0..pulls.size {
    if picked[i] {
      pulls[i] < 0 and every j in 0..pulls.size { picked[j] or pulls[i] <= pulls[j] }
    }
  }
}

spec fn leaves_the_most(pulls: [i128], limit: Int, picked: [Bool]) -> Bool {
  picked.size == pulls.size and picked.count(it => it) <= limit and every other: List<Bool> {
    if other.size == pulls.size and other.count(it => it) <= limit {
      sum_left(pulls, other) <= sum_left(pulls, picked)
    }
  }
}

// The lowest pull that isn't picked, or zero if that's lower.
spec fn bar(pulls: [i128], picked: [Bool]) -> Int {
  require picked.size == pulls.size
  claim result <= 0 and every i in 0..pulls.size { picked[i] or pulls[i] >= result }
  claim result == 0 or any i in 0..pulls.size { not picked[i] and pulls[i] == result }

  last = pulls.size - 1
  if last < 0 { return 0 }
  min(bar(pulls[..last], picked[..last]), if picked[last] { 0 } else { pulls[last] })
}

proof fn swapping_gains_nothing(pulls: [i128], picked: [Bool], other: [Bool], level: Int) {
  require picked.size == pulls.size and other.size == pulls.size
  require every i in 0..pulls.size {
    if picked[i] { pulls[i] <= level } else { pulls[i] >= level }
  }

  claim sum_left(pulls, other) + level * other.count(it => it)
    <= sum_left(pulls, picked) + level * picked.count(it => it)

  last = pulls.size - 1
  if last >= 0 {
    swapping_gains_nothing(pulls[..last], picked[..last], other[..last], level)
  }
}

proof fn lowest_leave_the_most(pulls: [i128], limit: Int, picked: [Bool]) {
  require are_lowest(pulls, picked) and picked.count(it => it) <= limit
  require picked.count(it => it) == limit or every i in 0..pulls.size { picked[i] or pulls[i] >= 0 }
  claim leaves_the_most(pulls, limit, picked)

  prove every other: List<Bool> {
    if other.size == pulls.size and other.count(it => it) <= limit {
      sum_left(pulls, other) <= sum_left(pulls, picked)
    }
  } by {
    swapping_gains_nothing(pulls, picked, other, bar(pulls, picked))
  }
}

proof fn pulls_add_up(scores: [Score], dropped: [Bool], pulls: [i128], earned: Int, possible: Int) {
  require dropped.size == scores.size and pulls.size == scores.size
  require every i, score in scores {
    pulls[i] == score.earned.units * possible - score.possible.units * earned
  }

  claim sum_left(pulls, dropped)
    == kept_earned(scores, dropped) * possible - kept_possible(scores, dropped) * earned

  last = scores.size - 1
  if last >= 0 {
    pulls_add_up(scores[..last], dropped[..last], pulls[..last], earned, possible)
  }
}

proof fn nothing_is_better(
  scores: [Score],
  allowance: Int,
  best: [Bool],
  pulls: [i128],
  next: [Bool],
) {
  require scores.size > 0 and is_allowed(scores, allowance, best) and pulls.size == scores.size

  spec earned = kept_earned(scores, best)
  spec possible = kept_possible(scores, best)

  require every i, score in scores {
    pulls[i] == score.earned.units * possible - score.possible.units * earned
  }

  require leaves_the_most(pulls, min(allowance, scores.size - 1), next)
  require kept_earned(scores, next) * possible <= kept_possible(scores, next) * earned

  claim is_best(scores, allowance, best)

  pulls_add_up(scores, next, pulls, earned, possible)
  prove every other: List<Bool> {
    if is_allowed(scores, allowance, other) {
      kept_earned(scores, other) * possible <= earned * kept_possible(scores, other)
    }
  } by {
    pulls_add_up(scores, other, pulls, earned, possible)
  }
}
