// Chooses which of a category's scores to drop.
//
// A category's grade is the points earned over the points possible, among the scores that are kept.
// When assignments differ in size, the best score to drop may be neither the lowest percentage nor
// the most points lost, and the best two needn't include the best one. So this uses the method in
// Kane and Kane's "Dropping Lowest Grades": measure each score against the grade so far, drop those
// that pull it down the hardest, and repeat until the grade stops rising.
import ./numbers { Points, Possible, most_hundredths }

part proofs/drops

pub data Score { earned: Points, possible: Possible }

// The points in some scores, counted in hundredths.
pub type Total { pub readonly earned: Int, pub readonly possible: Int }
  claim 0 <= @earned <= @possible * most_hundredths

pub fn Total.new(scores: [Score]) -> Total {
  Total { earned: scores.sum(it => it.earned.units), possible: scores.sum(it => it.possible.units) }
}

// A choice has a Bool for each score, which is true if that's dropped. It may drop no more than the
// allowance, and has to keep a score if there are any.
pub spec fn is_allowed(scores: [Score], allowance: Int, dropped: [Bool]) -> Bool {
  dropped.size == scores.size
    and dropped.count(it => it) <= allowance
    and (scores.is_empty() or dropped.count(it => it) < scores.size)
}

pub spec fn kept_earned(scores: [Score], dropped: [Bool]) -> Int {
  require dropped.size == scores.size
  claim 0 <= result <= (scores.size - dropped.count(it => it)) * most_hundredths

  last = scores.size - 1
  if last < 0 { return 0 }
  kept_earned(scores[..last], dropped[..last])
    + if dropped[last] { 0 } else { scores[last].earned.units }
}

pub spec fn kept_possible(scores: [Score], dropped: [Bool]) -> Int {
  require dropped.size == scores.size
  claim result >= scores.size - dropped.count(it => it)

  last = scores.size - 1
  if last < 0 { return 0 }
  kept_possible(scores[..last], dropped[..last])
    + if dropped[last] { 0 } else { scores[last].possible.units }
}

// No choice that's allowed gives a higher grade. The fractions are compared by cross-multiplying.
pub spec fn is_best(scores: [Score], allowance: Int, dropped: [Bool]) -> Bool {
  is_allowed(scores, allowance, dropped) and every other: List<Bool> {
    if is_allowed(scores, allowance, other) {
      kept_earned(scores, other) * kept_possible(scores, dropped)
        <= kept_earned(scores, dropped) * kept_possible(scores, other)
    }
  }
}

// Returns, for each score, whether to drop it.
pub fn choose(scores: [Score], allowance: Size) -> List<Bool> {
  claim is_best(scores, allowance, result)
  claim terminates

  var best = List.filled(scores.size, false)
  if scores.is_empty() { return best }
  limit = min(allowance, scores.size - 1)
  proof dropping_nothing_keeps_the_most(scores, allowance, best)
  loop {
    // Each pass moves to an allowed choice with a higher grade, which keeps fewer points possible.
    invariant is_allowed(scores, allowance, best) and better_ones_keep_less(scores, allowance, best)
    decreases kept_possible(scores, best)

    grade = kept_total(scores, best)
    pulls = scores.map(score => pull(score.earned.units, score.possible.units, grade))
    next = most_negative(pulls, limit)
    total = kept_total(scores, next)
    if pull(total.earned, total.possible, grade) <= 0 {
      proof nothing_is_better(scores, allowance, best, pulls, next)
      return best
    }

    proof next_pass_keeps_less(scores, allowance, best, pulls, next)
    best = next
  }
}

pub fn kept_total(scores: [Score], dropped: [Bool]) -> Total {
  require dropped.size == scores.size
  claim result.earned == kept_earned(scores, dropped)
  claim result.possible == kept_possible(scores, dropped)

  var earned = 0, possible = 0
  for at, score in scores {
    if dropped[at] { continue }
    earned += score.earned.units
    possible += score.possible.units
  }

  Total { earned, possible }
}

// How hard some points pull a grade up, or down if it's negative. That's how far they are above
// what the grade would earn on the same work, times `grade.possible` to keep it whole.
fn pull(earned: Int, possible: Int, grade: Total) -> i128 {
  i128(earned) * grade.possible - i128(possible) * grade.earned
}

// Picks the lowest of the negative pulls, up to `limit` of them. Of two that tie, the first goes.
fn most_negative(pulls: [i128], limit: Size) -> List<Bool> {
  claim leaves_the_most(pulls, limit, result)

  var picked = List.filled(pulls.size, false)
  for count in 0..limit {
    invariant picked.size == pulls.size and picked.count(it => it) == count
    invariant are_lowest(pulls, picked)

    at = lowest_left(pulls, picked) else {
      proof lowest_leave_the_most(pulls, limit, picked)
      return picked
    }

    picked[at] = true
  }

  picked
}

// Finds the lowest pull that's negative and isn't yet picked.
fn lowest_left(pulls: [i128], picked: [Bool]) -> Size? {
  require picked.size == pulls.size
  claim if result is some(at) { at < pulls.size and not picked[at] and pulls[at] < 0 }
  claim every i in 0..pulls.size {
    picked[i] or pulls[i] >= if result is some(at) { pulls[at] } else { 0 }
  }

  var found: Size? = none, lowest = i128(0)
  for at, value in pulls {
    invariant if found is some(i) {
      i < at and not picked[i] and lowest == pulls[i] and lowest < 0
    } else {
      lowest == 0
    }

    if not picked[at] and value < lowest { (found, lowest) = (at, value) }
  }

  found
}
