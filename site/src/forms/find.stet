// Going to a student or an assignment, or running a command, by typing part of its name.
import text_search
import widgets/combobox
import widgets/dialog
import ../state/commands
import ../state/dialogs

pub view Find() {
  var typed = ""

  // Names in which a word begins with the text come first, so "al" finds Alma before Caleb.
  live matches = commands.findable
    .filter(it => text_search.contains(it.label, @typed.trim()))
    .sorted_by(
      it => not " {text_search.fold(it.label)}".contains(" {text_search.fold(@typed.trim())}")
    )

  <dialog.Dialog class="palette" aria-label="Find" on.close={dialogs.close()}>
    <combobox.Combobox
      aria-label="What to find"
      placeholder="Find a student, an assignment or a command"
      autofocus
      mode={:always_open}
      text={@typed}
      options={@matches}
      on.input={@typed = value}
      on.pick={
        dialogs.close()
        commands.run(value.id)
      }
    >
      view row(command) { {command.label} }
    </combobox.Combobox>
  </dialog.Dialog>
}
