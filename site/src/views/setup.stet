// What's shown in place of the grid, until a class has students and an assignment.
import ../rules/numbers { short }
import ../state/dialogs { Dialog }
import ../state/gradebook

pub view Setup() {
  students = gradebook.book.students.size
  assignments = gradebook.assignments.size

  <div class="setup">
    <h2>"Set up this class"</h2>
    <ol>
      <Step title="Enter the roster" opens={:add_students} is_done={students > 0}>
        if students == 0 {
          "Type the names, or paste a list."
        } else {
          "It has {students.with_noun("student", "students")}."
        }
      </Step>
      <Step title="Check the weights" opens={:categories} is_done={false}>
        {gradebook.book.categories.map(it => "{it.name} {short(it.weight)}%").join(" · ")}
      </Step>
      <Step title="Add the first assignment" opens={:add_assignment} is_done={assignments > 0}>
        if assignments == 0 {
          "Then type its scores down the column."
        } else {
          "It has {assignments.with_noun("assignment", "assignments")}."
        }
      </Step>
    </ol>
    <p class="muted">"Everything is saved in this browser, and nothing is sent anywhere."</p>
  </div>
}

view Step(title: Str, opens: Dialog, is_done: Bool, children: view()) {
  <li class.done={is_done}>
    <button class="plain" aria-label={title} on.click={dialogs.open(opens)}>
      <b>{title}</b>
      <span class="muted">children()</span>
    </button>
  </li>
}
