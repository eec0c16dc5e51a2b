// Adding, changing and deleting an assignment.
import ../rules/course { Assignment }
import ../state/cursor
import ../state/gradebook
import ./delete_button { DeleteButton }
import ./follow { Follow }
import ./form_dialog { FormDialog }
import ./typed_amounts { TypedPossible, as_possible }

// With no `existing` assignment, it adds one. That starts out like the one at the cursor.
pub view AssignmentForm(existing: Assignment?) {
  var name = existing?.name else ""
  var possible: TypedPossible? = F64((existing else cursor.work)?.possible else 10)
  var category_id: Int? = category_like(existing else cursor.work)

  task forget_a_deleted_category {
    run while @category_id is some(id) and gradebook.book.category(id) is none

    @category_id = none
  }

  fn save() {
    (some(typed), some(category)) = (@possible, @category_id) else return
    points = as_possible(typed) else never
    var id = existing?.id
    gradebook.change(book => {
      if id is some(known) {
        book.update_assignment(category, Assignment {
          id: known,
          name: @name.trim(),
          possible: points,
        })
      } else {
        id = book.add_assignment(category, @name.trim(), points)
      }
    })

    if id is some(saved) { cursor.go_to_assignment(saved, from_top: existing is none) }
  }

  <FormDialog
    title={if existing is none { "Add an assignment" } else { "Edit assignment" }}
    accept={if existing is none { "Add" } else { "Save" }}
    can_accept={not @name.is_blank() and @category_id is not none}
    on.accept={save()}
  >
    view extra() {
      if existing is some(work) { <DeleteButton subject={:assignment(work)}/> }
    }
    <label>"Name" <input autofocus autocomplete="off" value={edit @name}/></label>
    <label>"Points possible" <input required inputmode="decimal" value={edit @possible}/></label>
    <label>
      "Category"
      <select value={edit @category_id}>
        for category in gradebook.book.categories {
          <option value={category.id}>{category.name}</option>
        }
      </select>
    </label>
    if existing is some(work) {
      <Follow field={edit @name} saved={work.name}/>
      <Follow field={edit @possible} saved={some(F64(work.possible))}/>
      <Follow field={edit @category_id} saved={category_like(work)}/>
    }
  </FormDialog>
}

fn category_like(work: Assignment?) -> Int? {
  if work is some(it) {
    gradebook.book.category_of(it.id)?.id
  } else {
    gradebook.book.categories.first()?.id
  }
}
