// Why handing in missing work gives the grade that's listed for it.
//
// That grade belongs to an imagined student who has the full marks. A real one who does as well on
// every assignment has no less, and if each does as well as the other, their grades are equal.
part of promises

proof fn full_marks_give_their_worth(
  categories: [Category],
  now: Student,
  works: [Assignment],
  listed: CourseGrade?,
  later: Student,
  final: Report,
) {
  require missing_work.is_worth(categories, now, works, listed)
  require grading.is_report(categories, later, final)
  claim if every done: Student {
    if missing_work.has_full_marks(now, works, done) {
      is_raised_throughout(categories, done, later)
    }
  } {
    is_no_lower(listed, final.percent)
  }

  claim if every done: Student {
    if missing_work.has_full_marks(now, works, done) {
      is_raised_throughout(categories, later, done)
    }
  } {
    is_no_lower(final.percent, listed)
  }

  prove every done: Student {
    every was: Report {
      if grading.is_report(categories, done, was) {
        (if is_raised_throughout(categories, done, later) {
          is_no_lower(was.percent, final.percent)
        })
          and if is_raised_throughout(categories, later, done) {
            is_no_lower(final.percent, was.percent)
          }
      }
    }
  } by {
    raised_throughout_is_no_lower(categories, done, was, later, final)

    // The other way round is what makes the two grades equal.
    raised_throughout_is_no_lower(categories, later, final, done, was)
  }
}

// Matching or beating `made_up` on every assignment is matching or beating `done`.
spec fn is_all_made_up(
  categories: [Category],
  now: Student,
  done: Student,
  later: Student,
) -> Bool {
  beats = every category in categories {
    every work in category.assignments {
      is_same_or_raised(made_up(work, now), later.mark(work.id))
    }
  }

  matches = every category in categories {
    every work in category.assignments { later.mark(work.id) == made_up(work, now) }
  }

  (if beats or matches { is_raised_throughout(categories, done, later) })
    and if matches { is_raised_throughout(categories, later, done) }
}

proof fn full_marks_make_it_all_up(
  categories: [Category],
  now: Student,
  works: [Assignment],
  done: Student,
  later: Student,
) {
  require every work in works { missing_work.is_missing(categories, now, work) }
  require every work: Assignment {
    if missing_work.is_missing(categories, now, work) { works.has(work) }
  }

  require missing_work.has_full_marks(now, works, done)
  claim is_all_made_up(categories, now, done, later)

  // Two assignments could share an id, in a course that isn't in a Book.
  prove every category in categories {
    every work in category.assignments {
      any other in categories {
        any twin in other.assignments {
          twin.id == work.id and done.mark(work.id) == made_up(twin, now)
        }
      }
    }
  }
}
