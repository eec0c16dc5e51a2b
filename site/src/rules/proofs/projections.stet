// Why a projected grade bounds the real one. It belongs to an imagined student who has that score
// on all of the remaining work, so a real one who does as well has no less, and one who does no
// better has no more.
part of promises

// Restates what `finished` does, an assignment at a time. Two assignments could share an id in a
// course that isn't in a Book, so the points may be those of another with the same id.
proof fn filling_in_projects(
  categories: [Category],
  now: Student,
  remaining: [Assignment],
  score: WholePercent,
  done: Student,
) {
  require every work: Assignment {
    remaining.has(work) == outlook.remains(categories, now, work)
  }

  require outlook.is_filled_in(now, remaining, score, done)
  claim every category in categories {
    category.weight == 0 or every work in category.assignments {
      if awaits_a_score(now.mark(work.id)) {
        any twin in remaining {
          twin.id == work.id
            and outlook.remains(categories, now, twin)
            and done.mark(work.id)
              == now.mark(work.id).with_points(numbers.points_for(score, twin.possible))
        }
      } else {
        done.mark(work.id) == now.mark(work.id)
      }
    }
  }
}

// Any mark that counts keeps up with a score of 0. Where there's no floor, any mark at all does.
spec fn keeps_up(categories: [Category], now: Student, score: Int, later: Student) -> Bool {
  every category in categories {
    category.weight == 0 or every work in category.assignments {
      if awaits_a_score(now.mark(work.id)) {
        (score == 0 and (category.missing_percent == 0 or grading.counts(category, later, work)))
          or gets_at_least(score, work, now.mark(work.id), later.mark(work.id))
      } else {
        is_same_or_raised(now.mark(work.id), later.mark(work.id))
      }
    }
  }
}

proof fn projection_is_a_lower_bound(
  categories: [Category],
  now: Student,
  remaining: [Assignment],
  score: WholePercent,
  projected: Percent,
  later: Student,
  final: Report,
) {
  require every work: Assignment {
    remaining.has(work) == outlook.remains(categories, now, work)
  }

  require outlook.is_projected(categories, now, remaining, score, projected)
  require keeps_up(categories, now, score, later) and grading.is_report(categories, later, final)
  claim if final.percent is some(grade) { grade >= projected }

  prove every done: Student {
    every was: Report {
      if outlook.is_filled_in(now, remaining, score, done)
          and grading.is_report(categories, done, was)
          and was.percent == projected
          and final.percent is some(grade) {
        grade >= projected
      }
    }
  } by {
    filling_in_projects(categories, now, remaining, score, done)
    prove every category in categories {
      every work in category.assignments {
        if category.weight > 0 { does_as_well(work, category, done, category, later) }
      }
    }

    doing_as_well_is_no_lower(categories, done, was, categories, later, final)
  }
}

proof fn zeros_project_one_grade(
  categories: [Category],
  now: Student,
  remaining: [Assignment],
  one: Percent,
  other: Percent,
) {
  require every work: Assignment {
    remaining.has(work) == outlook.remains(categories, now, work)
  }

  require outlook.is_projected(categories, now, remaining, 0, one)
  require outlook.is_projected(categories, now, remaining, 0, other)
  claim one <= other

  prove every done: Student {
    every was: Report {
      if outlook.is_filled_in(now, remaining, 0, done)
          and grading.is_report(categories, done, was)
          and was.percent == other {
        one <= other
      }
    }
  } by {
    filling_in_projects(categories, now, remaining, 0, done)
    projection_is_a_lower_bound(categories, now, remaining, 0, one, done, was)
  }
}

proof fn projection_is_an_upper_bound(
  categories: [Category],
  now: Student,
  remaining: [Assignment],
  score: WholePercent,
  projected: Percent,
  later: Student,
  final: Report,
) {
  require every work: Assignment {
    remaining.has(work) == outlook.remains(categories, now, work)
  }

  require outlook.is_projected(categories, now, remaining, score, projected)
  require every category in categories {
    category.weight == 0 or every work in category.assignments {
      if awaits_a_score(now.mark(work.id)) {
        gets_at_most(score, work, now.mark(work.id), later.mark(work.id))
      } else {
        later.mark(work.id) == now.mark(work.id)
      }
    }
  }

  require grading.is_report(categories, later, final)
  claim if final.percent is some(grade) { grade <= projected }

  prove every done: Student {
    every was: Report {
      if outlook.is_filled_in(now, remaining, score, done)
          and grading.is_report(categories, done, was)
          and was.percent == projected
          and final.percent is some(grade) {
        grade <= projected
      }
    }
  } by {
    filling_in_projects(categories, now, remaining, score, done)
    prove every category in categories {
      every work in category.assignments {
        if category.weight > 0 { does_as_well(work, category, later, category, done) }
      }
    }

    doing_as_well_is_no_lower(categories, later, final, categories, done, was)
  }
}
