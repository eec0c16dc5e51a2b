// The bar under the grid. It says how the current cell counts, and has a button for each letter.
import ../rules/counting { Counting }
import ../rules/course { Assignment, Category, Student }
import ../rules/grading
import ../rules/numbers { short }
import ../state/cursor
import ../state/entry
import ../state/gradebook
import ../state/pointer

pub view CellBar() {
  student = cursor.student else return
  work = cursor.work else return
  category = gradebook.book.category_of(work.id) else return

  <footer>
    // Tab leaves the grid for this, where an Enter that was meant for the grid does no harm.
    <p id="cell-note" role="status" tabindex="0" on.mouseup={cursor.focus_grid()}>
      <b>"{student.name} · {work.name} "</b>
      if entry.draft is some(draft) and draft.is_refused {
        <span class="danger">"“{draft.text}” isn't a score. {entry.how_to_type}"</span>
      } else {
        <span>{describe(category, work, student)}</span>
      }
    </p>
    <div role="group" aria-label="Mark the selected work">
      <MarkButton does={:mark(:missing)}>
        <span class="tag missing" aria-hidden="true">"M"</span>"Missing"
      </MarkButton>
      <MarkButton does={:toggle_late}>
        <span class="tag late" aria-hidden="true">"L"</span>"Late"
      </MarkButton>
      <MarkButton does={:mark(:excused)}>
        <span class="tag excused" aria-hidden="true">"E"</span>"Excused"
      </MarkButton>
      <MarkButton does={:mark(:ungraded)}>"Clear"</MarkButton>
    </div>
  </footer>
}

// The grid has a key for each of these, so Tab passes them by.
view MarkButton(does: pointer.Action, children: view()) {
  <button
    class="ghost small"
    tabindex="-1"
    on.click={
      pointer.run(event, does)
      cursor.focus_grid()
    }
  >
    children()
  </button>
}

// These are the teacher's words. A report has its own, for a parent.
fn describe(category: Category, work: Assignment, student: Student) -> Text {
  mark = student.mark(work.id)
  counted = Counting(mark, category, work)
  out_of = "out of {short(work.possible)}"
  var text: Text = match counted.kind {
    :ungraded => "Not graded yet. Type a score {out_of}, then Enter."
    :excused => "Excused, so it doesn't count."
    :missing_at_zero => "Missing, which is 0 {out_of}."
    :missing_with_credit(given) => "Missing, which counts as {short(given)} {out_of}."
    :on_time(points) => "{short(points)} {out_of}."
    :late_and_ungraded => "Handed in late. It won't count until it has a score."
    :late_with_penalty(points, left) =>
      "{short(points)} {out_of}, less {category.late_penalty}% for being late, is {short(left)}."
    :late_with_no_penalty(points) => "{short(points)} {out_of}, and late, with nothing taken off."
  }

  if mark.extra_credit(work) is some(extra) {
    text += " That's {short(extra)} over, which counts as extra credit."
  }

  if counted.lifted_to is some(floor) {
    text += " It counts as {short(floor)}, the same as missing work."
  }

  if grading.grade_category(category, student).dropped().has(work) { text += " It's dropped." }
  text
}
