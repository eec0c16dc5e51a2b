// Going to a student or an assignment, or running a command, by typing part of its name.
import text_search
import widgets/combobox
import widgets/dialog
import ../state/commands
import ../state/dialogs

pub view Find() {
  var typed = ""
  live matches = commands.findable.filter(it => text_search.contains(it.label, @typed.trim()))

  <dialog.Dialog class="palette" aria-label="Find" on.close={dialogs.close()}>
    <combobox.Combobox
      aria-label="What to find"
      placeholder="Find a student, an assignment or a command"
      autofocus
      mode={:always_open}
      text={@typed}
      options={@matches}
      on.input={@typed = value}
      on.pick={
        dialogs.close()
        commands.run(value.id)
      }
    >
      view row(command) { {command.label} }
    </combobox.Combobox>
  </dialog.Dialog>
}
