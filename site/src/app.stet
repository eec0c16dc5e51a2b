import router
import widgets/dialog
import widgets/shortcuts
import widgets/toasts
import widgets/tooltips
import ./forms/delete_button { may_delete }
import ./forms/open_dialog { OpenDialog }
import ./rules/book { Book }
import ./rules/shelf
import ./state/clipboard
import ./state/commands
import ./state/cursor
import ./state/dialogs
import ./state/entry
import ./state/gradebook
import ./state/keys
import ./state/pointer
import ./state/preview
import ./views/cell_bar { CellBar }
import ./views/report_preview { ReportPreview }
import ./views/setup { Setup }
import ./views/sheet { Sheet }
import ./views/student_panel { StudentPanel }
import ./views/toolbar { Toolbar }
import ./views/unread_warning { UnreadWarning }

// Undo can't bring back a class, so none is deleted until the teacher has said yes.
claim before shelf.Shelf.remove(_, _) { dialog.confirm returned true }

// Undo is forgotten at a reload, so no student or assignment goes without a look at what's lost.
claim before Book.remove_student(_, _) { may_delete returned true }
claim before Book.remove_assignment(_, _) { may_delete returned true }

task ask_before_scores_are_lost {
  run while entry.draft is not none or gradebook.is_unsaved

  await router.ask_before_leaving("Leave without saving?")
}

view Page() {
  var listener = shortcuts.Listener()
  live is_covered = dialogs.current is not none or preview.is_open

  fn press(event: KeyEvent) {
    // A dialog keeps its keys to itself, but only while it has the focus.
    if preview.is_open { return }
    if @listener.press(event, commands.all) is some(chosen) { return commands.run(chosen) }

    // After a click on some text, nothing has the focus, and typing should still enter scores.
    if event.target_is_self and event.key != "Tab" and not (event.ctrl or event.meta) {
      cursor.focus_grid()
      keys.press(event)
    }
  }

  <div
    class="app"
    class.previewing={preview.is_open}
    on.paste={if not event.in_text_field and not @is_covered { clipboard.paste(event.text) }}
    on.mousedown={if not @is_covered { pointer.keep_the_focus(event) }}
    on.keydown={press(event)}
  >
    <Toolbar/>
    <UnreadWarning/>
    <main on.mousedown={pointer.press_main(event)} on.mouseleave={pointer.leave_main()}>
      if gradebook.book.students.is_empty() or gradebook.assignments.is_empty() {
        <Setup/>
      } else {
        <section class="scores"><Sheet/><CellBar/></section>
        <StudentPanel/>
      }
    </main>
    if preview.is_open { <ReportPreview/> }
    <OpenDialog/>
    <dialog.ConfirmDialog/>
    <toasts.ToastList/>
    <tooltips.Tooltips/>
  </div>
}
