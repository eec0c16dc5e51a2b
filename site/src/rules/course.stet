// The parts of a course: its assignments, their categories, and each student's marks.
import json { Json }
import ./marks { Mark }
import ./numbers { Possible, Weight, WholePercent }

pub data Assignment { key id: Int, name: Text, possible: Possible }
pub Assignment is Json

// `drops` is how many of its scores a student may be forgiven. `missing_percent` is how much of its
// points a missing assignment counts as, and the least that a score does.
pub data Category {
  key id: Int,
  name: Text,
  weight: Weight,
  drops: Size = 0,
  late_penalty: WholePercent = 0,
  missing_percent: WholePercent = 0,
  assignments: List<Assignment> = [],
}

pub Category is Json

pub const longest_comment = 500

// What the teacher has written for a student's report.
pub type Comment = Text where it.char_count() <= longest_comment

// `marks` goes by the assignment's id, and has no entry for work that's ungraded.
pub data Student {
  key id: Int,
  name: Text,
  marks: Map<Int, Mark> = Map(),
  comment: Comment? = none,
}

pub Student is Json

pub fn Student.mark(self, assignment_id: Int) -> Mark { @marks.get(assignment_id) else :ungraded }

pub fn Student.set_mark(edit self, assignment_id: Int, mark: Mark) {
  claim @mark(assignment_id) == mark
  claim every other: Int {
    other == assignment_id or @mark(other) == (old self).mark(other)
  }

  if mark is :ungraded {
    _ = @marks.swap_remove(assignment_id)
  } else {
    @marks[assignment_id] = mark
  }
}
