import widgets/shortcuts
import widgets/toasts
import widgets/tooltips
import ./forms/open_dialog { OpenDialog }
import ./state/clipboard
import ./state/commands
import ./state/dialogs
import ./views/cell_bar { CellBar }
import ./views/sheet { Sheet }
import ./views/student_panel { StudentPanel }
import ./views/toolbar { Toolbar }

view Page() {
  var listener = shortcuts.Listener()

  <div
    class="app"
    on.paste={
      if not event.in_text_field and dialogs.current is none { clipboard.paste(event.text) }
    }
    on.keydown={if @listener.press(event, commands.all) is some(chosen) { commands.run(chosen) }}
  >
    <Toolbar/>
    <main>
      <section class="scores"><Sheet/><CellBar/></section>
      <StudentPanel/>
    </main>
    <OpenDialog/>
    <toasts.ToastList/>
    <tooltips.Tooltips/>
  </div>
}
