fn score(earned: Points, possible: Possible) -> Score { Score { earned, possible } }

test "the best drop may be neither the lowest percentage nor the most points lost" {
  scores = [score(0, 1), score(20, 50), score(160, 200), score(10, 10)]
  expect choose(scores, 1) == [false, true, false, false]
}

// This is an example from Kane and Kane's paper.
test "the best two drops needn't include the best one" {
  scores = [score(100, 100), score(42, 91), score(14, 55), score(3, 38)]
  expect choose(scores, 1) == [false, false, false, true]
  expect choose(scores, 2) == [false, true, true, false]
}

test "one score is kept however many may be dropped" {
  expect choose([score(3, 10), score(9, 10), score(0, 10)], 5) == [true, false, true]
  expect choose([score(0, 10)], 5) == [false]
  expect choose([], 5) == []
}

test "nothing is dropped when that wouldn't help" {
  expect choose([score(8, 10), score(16, 20), score(4, 5)], 2) == [false, false, false]
}

test "of two scores that tie, the first is dropped" {
  expect choose([score(9, 10), score(5, 10), score(5, 10)], 1) == [false, true, false]
}

test "a long category with many drops is settled" {
  scores = List.filled_by(
    300,
    i => score(Points.units(i * 7919 % 1_000_001), Points.units(i * 104_729 % 1_000_000 + 1)),
  )
  expect choose(scores, 150).count(it => it) == 150
}

type FewScores = List<Score> where 1 <= it.size <= 8
type FewDrops = Size where it <= 8

fn is_higher(a: [Score], b: [Score]) -> Bool {
  a.sum(it => it.earned.units) * b.sum(it => it.possible.units)
    > b.sum(it => it.earned.units) * a.sum(it => it.possible.units)
}

fn keeping(scores: [Score], is_kept: fn(Size) -> Bool) -> List<Score> {
  var kept = List<Score>()
  for at, it in scores {
    if is_kept(at) { kept.push(it) }
  }

  kept
}

test "trying every choice finds none that's better" (scores: FewScores, allowance: FewDrops) {
  dropped = choose(scores, allowance)
  chosen = keeping(scores, at => not dropped[at])
  expect chosen.size >= max(scores.size - allowance, 1)
  for bits in 1..1 << scores.size {
    other = keeping(scores, at => (bits >> at) & 1 == 1)
    expect scores.size - other.size > allowance or not is_higher(other, chosen)
  }
}

test "putting back any dropped score would lower the grade" (
  scores: FewScores,
  allowance: FewDrops,
) {
  dropped = choose(scores, allowance)
  chosen = keeping(scores, at => not dropped[at])
  for it in keeping(scores, at => dropped[at]) { expect is_higher(chosen, chosen + [it]) }
}
