import router
import widgets/dialog
import ../state/dialogs

// A form in a dialog. A stray click outside doesn't close it, since that would lose what was typed.
// `extra` is for a button at the other end of the footer, such as Delete.
pub view FormDialog(
  title: Str,
  accept: Str,
  can_accept: Bool,
  on.accept,
  children: view(),
  extra: view() = view() {},
  is_wide: Bool = false,
) {
  var has_typing = false

  task ask_before_typing_is_lost {
    run while @has_typing

    await router.ask_before_leaving("Leave without saving?")
  }

  <dialog.AlertDialog
    aria-label={title}
    class={if is_wide { "roomy" } else { "snug" }}
    on.close={dialogs.close()}
  >
    <form
      on.input={@has_typing = true}
      on.submit={
        on.accept()
        dialogs.close()
      }
    >
      <h2>{title}</h2>
      children()
      <footer>
        <div>extra()</div>
        <button type="button" on.click={dialogs.close()}>"Cancel"</button>
        <button class="primary" disabled={not can_accept}>{accept}</button>
      </footer>
    </form>
  </dialog.AlertDialog>
}
