// Why the choice in drops.stet is the best one, and why the search for it ends.
//
// A choice beats a grade just when the pulls of the scores that it keeps add up to more than zero.
// Dropping the most negative pulls leaves the highest sum, so if that doesn't beat the grade, no
// choice does.
part of drops

spec fn sum_left(pulls: [i128], picked: [Bool]) -> Int {
  require picked.size == pulls.size

  last = pulls.size - 1
  if last < 0 { return 0 }
  sum_left(pulls[..last], picked[..last]) + if picked[last] { 0 } else { pulls[last] }
}

spec fn are_lowest(pulls: [i128], picked: [Bool]) -> Bool {
  picked.size == pulls.size and every i in 0..pulls.size {
    if picked[i] {
      pulls[i] < 0 and every j in 0..pulls.size { picked[j] or pulls[i] <= pulls[j] }
    }
  }
}

spec fn leaves_the_most(pulls: [i128], limit: Int, picked: [Bool]) -> Bool {
  picked.size == pulls.size and picked.count(it => it) <= limit and every other: List<Bool> {
    if other.size == pulls.size and other.count(it => it) <= limit {
      sum_left(pulls, other) <= sum_left(pulls, picked)
    }
  }
}

// The lowest pull that isn't picked, or zero if that's lower.
spec fn bar(pulls: [i128], picked: [Bool]) -> Int {
  require picked.size == pulls.size
  claim result <= 0 and every i in 0..pulls.size { picked[i] or pulls[i] >= result }
  claim result == 0 or any i in 0..pulls.size { not picked[i] and pulls[i] == result }

  last = pulls.size - 1
  if last < 0 { return 0 }
  min(bar(pulls[..last], picked[..last]), if picked[last] { 0 } else { pulls[last] })
}

proof fn swapping_gains_nothing(pulls: [i128], picked: [Bool], other: [Bool], level: Int) {
  require picked.size == pulls.size and other.size == pulls.size
  require every i in 0..pulls.size {
    if picked[i] { pulls[i] <= level } else { pulls[i] >= level }
  }

  claim sum_left(pulls, other) + level * other.count(it => it)
    <= sum_left(pulls, picked) + level * picked.count(it => it)

  last = pulls.size - 1
  if last >= 0 {
    swapping_gains_nothing(pulls[..last], picked[..last], other[..last], level)
  }
}

proof fn lowest_leave_the_most(pulls: [i128], limit: Int, picked: [Bool]) {
  require are_lowest(pulls, picked) and picked.count(it => it) <= limit
  require picked.count(it => it) == limit or every i in 0..pulls.size { picked[i] or pulls[i] >= 0 }
  claim leaves_the_most(pulls, limit, picked)

  prove every other: List<Bool> {
    if other.size == pulls.size and other.count(it => it) <= limit {
      sum_left(pulls, other) <= sum_left(pulls, picked)
    }
  } by {
    swapping_gains_nothing(pulls, picked, other, bar(pulls, picked))
  }
}

proof fn pulls_add_up(scores: [Score], dropped: [Bool], pulls: [i128], earned: Int, possible: Int) {
  require dropped.size == scores.size and pulls.size == scores.size
  require every i, score in scores {
    pulls[i] == score.earned.units * possible - score.possible.units * earned
  }

  claim sum_left(pulls, dropped)
    == kept_earned(scores, dropped) * possible - kept_possible(scores, dropped) * earned

  last = scores.size - 1
  if last >= 0 {
    pulls_add_up(scores[..last], dropped[..last], pulls[..last], earned, possible)
  }
}

proof fn nothing_is_better(
  scores: [Score],
  allowance: Int,
  best: [Bool],
  pulls: [i128],
  next: [Bool],
) {
  require scores.size > 0 and is_allowed(scores, allowance, best) and pulls.size == scores.size

  spec earned = kept_earned(scores, best)
  spec possible = kept_possible(scores, best)

  require every i, score in scores {
    pulls[i] == score.earned.units * possible - score.possible.units * earned
  }

  require leaves_the_most(pulls, min(allowance, scores.size - 1), next)
  require kept_earned(scores, next) * possible <= kept_possible(scores, next) * earned

  claim is_best(scores, allowance, best)

  pulls_add_up(scores, next, pulls, earned, possible)
  prove every other: List<Bool> {
    if is_allowed(scores, allowance, other) {
      kept_earned(scores, other) * possible <= earned * kept_possible(scores, other)
    }
  } by {
    pulls_add_up(scores, other, pulls, earned, possible)
  }
}

// The search ends because each pass keeps fewer points possible than the last. A choice's pull is
// its lead over the grade times the points that it keeps, and a pass takes the one with the most
// pull. So any choice with a greater lead than that one has to keep fewer points.

spec fn beats(scores: [Score], one: [Bool], other: [Bool]) -> Bool {
  require one.size == scores.size and other.size == scores.size

  kept_earned(scores, one) * kept_possible(scores, other)
    > kept_earned(scores, other) * kept_possible(scores, one)
}

spec fn better_ones_keep_less(scores: [Score], allowance: Int, dropped: [Bool]) -> Bool {
  dropped.size == scores.size and every other: List<Bool> {
    if is_allowed(scores, allowance, other) and beats(scores, other, dropped) {
      kept_possible(scores, other) < kept_possible(scores, dropped)
    }
  }
}

proof fn keeps_less_or_the_same(scores: [Score], nothing: [Bool], other: [Bool]) {
  require nothing.size == scores.size and other.size == scores.size
  require every is_dropped in nothing { not is_dropped }
  claim kept_possible(scores, other) <= kept_possible(scores, nothing)
  claim kept_earned(scores, other) <= kept_earned(scores, nothing)

  last = scores.size - 1
  if last >= 0 {
    keeps_less_or_the_same(scores[..last], nothing[..last], other[..last])
  }
}

proof fn dropping_nothing_keeps_the_most(scores: [Score], allowance: Int, nothing: [Bool]) {
  require nothing.size == scores.size and every is_dropped in nothing { not is_dropped }
  claim better_ones_keep_less(scores, allowance, nothing)

  prove every other: List<Bool> {
    if is_allowed(scores, allowance, other) and beats(scores, other, nothing) {
      kept_possible(scores, other) < kept_possible(scores, nothing)
    }
  } by {
    keeps_less_or_the_same(scores, nothing, other)
  }
}

// The grades are e0/p0 < e1/p1 < e2/p2, and the last has no more pull on the first than the second
// has.
proof fn greater_lead_keeps_less(e0: Int, p0: Int, e1: Int, p1: Int, e2: Int, p2: Int) {
  require p0 > 0 and p1 > 0 and p2 > 0
  require e1 * p0 > e0 * p1 and e2 * p1 > e1 * p2
  require e2 * p0 - p2 * e0 <= e1 * p0 - p1 * e0
  claim p2 < p1

  spec most = e1 * p0 - p1 * e0

  // The last beats the second, and still does with both scaled by the first one's points.
  prove (e2 * p1) * p0 > (e1 * p2) * p0

  // The last has more pull for each point that it keeps, and yet no more in all.
  prove most * p2 < (e2 * p0 - p2 * e0) * p1 <= most * p1
}

proof fn next_pass_keeps_less(
  scores: [Score],
  allowance: Int,
  best: [Bool],
  pulls: [i128],
  next: [Bool],
) {
  require scores.size > 0 and is_allowed(scores, allowance, best) and pulls.size == scores.size

  spec earned = kept_earned(scores, best)
  spec possible = kept_possible(scores, best)

  require every i, score in scores {
    pulls[i] == score.earned.units * possible - score.possible.units * earned
  }

  require leaves_the_most(pulls, min(allowance, scores.size - 1), next)
    and beats(scores, next, best)

  claim better_ones_keep_less(scores, allowance, next)

  pulls_add_up(scores, next, pulls, earned, possible)
  prove every other: List<Bool> {
    if is_allowed(scores, allowance, other) and beats(scores, other, next) {
      kept_possible(scores, other) < kept_possible(scores, next)
    }
  } by {
    pulls_add_up(scores, other, pulls, earned, possible)
    greater_lead_keeps_less(
      earned,
      possible,
      kept_earned(scores, next),
      kept_possible(scores, next),
      kept_earned(scores, other),
      kept_possible(scores, other),
    )
  }
}
