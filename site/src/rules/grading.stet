// Works out a student's grade in each category, and in the course.
import ./course { Assignment, Category, Student }
import ./drops { Score, Total }
import ./numbers { Percent, most_hundredths }

// A category's grade is carried in billionths, rounded up. So thirds that add up to exactly a
// letter's cutoff still reach it.
pub const billion = 1_000_000_000
const tenth_of_a_percent = billion / 1000

// The highest grade, of 100,000,000%, is for the most points on work that's worth the least.
const most_billionths = most_hundredths * billion

pub type Billionths = Int where 0 <= it <= most_billionths
pub type WeightInHundredths = Int where 0 <= it <= 10_000
pub type CourseGrade = Percent where 0 <= it <= 100_000_000

// `is_dropped` has a Bool for each assignment in `graded`. `weight` is the category's, in
// hundredths, or 0 while it has nothing graded.
pub data CategoryGrade {
  graded: List<Assignment>,
  is_dropped: List<Bool>,
  total: Total,
  billionths: Billionths,
  weight: WeightInHundredths,
} where is_dropped.size == graded.size

// `percent` is none until something is graded in a category that has weight.
pub data Report { categories: List<CategoryGrade>, percent: CourseGrade? }

pub fn report(categories: [Category], student: Student) -> Report {
  claim is_report(categories, student, result)
  claim (result.percent is not none) == has_weighted_score(categories, student) by {
    a_weighted_score_gives_a_grade(categories, student, result)
  }

  grades = categories.map(category => grade_category(category, student))
  Report { categories: grades, percent: weighted_average(grades) }
}

pub fn grade_category(category: Category, student: Student) -> CategoryGrade {
  claim is_category_grade(category, student, result)

  graded = category.assignments.filter(work => counts(category, student, work))
  scores = graded.map(work => score(category, student, work))
  is_dropped = drops.choose(scores, category.drops)
  total = drops.kept_total(scores, is_dropped)
  weight = if graded.is_empty() { 0 } else { category.weight.units }
  CategoryGrade { graded, is_dropped, total, billionths: billionths(total), weight }
}

pub fn CategoryGrade.dropped(self) -> List<Assignment> {
  claim result.size == @is_dropped.count(it => it)
  claim every at, work in @graded {
    if @is_dropped[at] { result.has(work) }
  }

  claim every work in result {
    any at, it in @graded { @is_dropped[at] and it == work }
  }

  var dropped = List<Assignment>()
  for at, work in @graded {
    if @is_dropped[at] { dropped.push(work) }
  }

  dropped
}

pub fn Report.dropped(self) -> List<Assignment> {
  claim every work: Assignment {
    result.has(work) == any grade in @categories {
      any at, it in grade.graded { grade.is_dropped[at] and it == work }
    }
  }

  @categories.flat_map(grade => grade.dropped())
}

// Rounds a total to the nearest tenth of a percent. It's none if there are no points in it.
pub fn percent_of(total: Total) -> Percent? {
  claim is_shown_as(total.earned, total.possible, result)
  claim never panics

  if total.possible == 0 { return none }
  Percent.units((billionths(total) + tenth_of_a_percent / 2) / tenth_of_a_percent)
}

pub fn counts(category: Category, student: Student, work: Assignment) -> Bool {
  student.mark(work.id).earned(category, work) is not none
}

pub fn score(category: Category, student: Student, work: Assignment) -> Score {
  require counts(category, student, work)
  claim result.earned == student.mark(work.id).earned(category, work)
  claim result.possible == work.possible

  earned = student.mark(work.id).earned(category, work) else never
  Score { earned, possible: work.possible }
}

fn billionths(total: Total) -> Billionths {
  claim result
    == if total.possible == 0 { 0 } else { (total.earned * billion).ceil_div(total.possible) }
  claim never panics

  if total.possible == 0 { return 0 }
  Int((i128(total.earned) * billion + total.possible - 1) / total.possible)
}

fn weighted_average(grades: [CategoryGrade]) -> CourseGrade? {
  claim is_average(grades, result)

  weight = grades.sum(grade => grade.weight)
  if weight <= 0 { return none }
  var sum = i128(0)
  for at, grade in grades {
    invariant 0 <= sum <= grades[..at].sum(it => it.weight) * most_billionths
    invariant grades[..at].sum(it => it.weight) <= at * 10_000

    sum += i128(grade.weight) * grade.billionths
  }

  tenth = weight * tenth_of_a_percent
  Percent.units(Int((sum + tenth / 2) / tenth))
}

// What a right answer is, for the claims above and the promises.

pub spec fn is_report(categories: [Category], student: Student, report: Report) -> Bool {
  report.categories.size == categories.size
    and (every at, category in categories {
      is_category_grade(category, student, report.categories[at])
    })
    and is_average(report.categories, report.percent)
}

pub spec fn graded_work(category: Category, student: Student) -> [Assignment] {
  category.assignments.filter(work => counts(category, student, work))
}

pub spec fn scores_in(category: Category, student: Student) -> [Score] {
  graded_work(category, student).map(work => score(category, student, work))
}

pub spec fn is_category_grade(category: Category, student: Student, grade: CategoryGrade) -> Bool {
  scores = scores_in(category, student)
  grade.graded == graded_work(category, student)
    and drops.is_best(scores, category.drops, grade.is_dropped)
    and grade.total.earned == drops.kept_earned(scores, grade.is_dropped)
    and grade.total.possible == drops.kept_possible(scores, grade.is_dropped)
    and if scores.is_empty() {
      grade.weight == 0 and grade.billionths == 0
    } else {
      grade.weight == category.weight.units
        and grade.billionths == (grade.total.earned * billion).ceil_div(grade.total.possible)
    }
}

// The fraction, rounded up to a billionth and then to the nearest tenth of a percent.
pub spec fn is_shown_as(earned: Int, possible: Int, percent: Percent?) -> Bool {
  if possible <= 0 { return percent is none }
  percent is some(it)
    and it.units == ((earned * billion).ceil_div(possible) * 1000 + billion / 2) / billion
}

// The weighted average, to the nearest tenth of a percent. A half rounds up.
pub spec fn is_average(grades: [CategoryGrade], percent: Percent?) -> Bool {
  tenth = grades.sum(grade => grade.weight) * tenth_of_a_percent
  sum = grades.sum(grade => grade.weight * grade.billionths)
  if tenth <= 0 {
    percent is none
  } else {
    percent is some(it) and it.units == (sum + tenth / 2) / tenth
  }
}

pub spec fn has_weighted_score(categories: [Category], student: Student) -> Bool {
  any category in categories {
    category.weight > 0 and any work in category.assignments {
      student.mark(work.id) is :missing | :scored(_) | :late(some(_))
    }
  }
}

// A student has a grade just when some work counts in a category that has weight.
pub proof fn a_weighted_score_gives_a_grade(
  categories: [Category],
  student: Student,
  report: Report,
) {
  require is_report(categories, student, report)
  claim (report.percent is not none) == has_weighted_score(categories, student)

  prove every at, category in categories {
    (report.categories[at].weight > 0)
      == (category.weight > 0 and any work in category.assignments {
        student.mark(work.id) is :missing | :scored(_) | :late(some(_))
      })
  }
}
