// Starting, renaming and deleting a class.
import widgets/dialog
import ../rules/shelf
import ../state/dialogs
import ../state/gradebook
import ./follow { Follow }
import ./form_dialog { FormDialog }

pub view NewClass() {
  var name = ""

  <FormDialog
    title="New class"
    accept="Create"
    can_accept={not @name.is_blank()}
    on.accept={gradebook.add_class(shelf.empty_class(@name.trim()))}
  >
    <label>
      "Name"
      <input autofocus autocomplete="off" placeholder="Chemistry, period 2" value={edit @name}/>
    </label>
  </FormDialog>
}

pub view EditClass() {
  var name = gradebook.book.name

  action delete() {
    skip if running

    id = gradebook.book.id
    is_sure = await dialog.confirm(
      "Delete {gradebook.book.name}?",
      detail: "Its students and scores go with it, and this can't be undone.",
      accept: "Delete class",
      is_destructive: true,
    )
    if is_sure {
      gradebook.remove_class(id)
      dialogs.close()
    }
  }

  <FormDialog
    title="Edit class"
    accept="Save"
    can_accept={not @name.is_blank()}
    on.accept={gradebook.change(book => book.rename(@name.trim()))}
  >
    view extra() {
      <button type="button" class="ghost danger" on.click={delete()}>"Delete"</button>
    }
    <label>"Name" <input autofocus autocomplete="off" value={edit @name}/></label>
    <Follow field={edit @name} saved={gradebook.book.name}/>
  </FormDialog>
}
