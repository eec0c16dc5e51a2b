// How a mark counts, sorted into the cases that the page has words for. The line under the grid and
// a report each word them in their own way.
import ./course { Assignment, Category }
import ./marks { Mark }
import ./numbers { Points }

// `lifted_to` is what a score counts as, if the floor lifts it.
pub data Counting { kind: Kind, lifted_to: Points? }

pub type Kind =
  | ungraded
  | excused
  | missing_at_zero
  | missing_with_credit(given: Points)
  | on_time(points: Points)
  | late_and_ungraded
  | late_with_penalty(points: Points, left: Points)
  | late_with_no_penalty(points: Points)

pub fn Counting.new(mark: Mark, category: Category, work: Assignment) -> Counting {
  (earned, after_penalty) = (mark.earned(category, work), mark.after_penalty(category))
  kind: Kind = match mark {
    :ungraded => :ungraded
    :excused => :excused
    :missing if earned is some(given) and given > 0 => :missing_with_credit(given)
    :missing => :missing_at_zero
    :scored(points) => :on_time(points)
    :late(none) => :late_and_ungraded
    :late(some(points)) if after_penalty is some(left) and left < points =>
      :late_with_penalty(points, left)
    :late(some(points)) => :late_with_no_penalty(points)
  }

  is_lifted = earned is some(counted) and after_penalty is some(left) and counted > left
  Counting { kind, lifted_to: if is_lifted { earned } else { none } }
}
