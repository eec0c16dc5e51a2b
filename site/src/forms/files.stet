// Downloading a class, and opening a backup of one.
import browser
import icons { Icon }
import json
import uploads
import widgets/dialog
import ../rules/book { Book }
import ../rules/spreadsheet
import ../state/dialogs
import ../state/gradebook

pub view FilesDialog() {
  var is_refused = false

  // It's added as another class, so an old backup can't overwrite newer work.
  action restore(file: File) {
    skip if running

    text = await Files.read_text(file)
    var backup = read_backup(text else "") else {
      @is_refused = true
      return
    }

    backup.rename("{backup.name} (restored)")
    gradebook.add_class(backup)
    dialogs.close()
  }

  <dialog.Dialog aria-label="Export and back up" on.close={dialogs.close()}>
    <div class="choices">
      <h2>"Export and back up"</h2>
      <p class="muted">
        "This class is saved only in this browser, so download a backup now and then. Opening one adds it as another class."
      </p>
      <button on.click={download(spreadsheet.to_csv(gradebook.book), "csv")}>
        <Icon name={icons.sheet}/>"Download a spreadsheet"
      </button>
      <button on.click={download(json.encode(gradebook.book), "json")}>
        <Icon name={icons.download}/>"Download a backup"
      </button>
      <uploads.FileButton
        accept=".json"
        multiple={false}
        on.files={for file in value { restore(file) }}
      >
        <Icon name={icons.folder_open}/>"Open a backup"
      </uploads.FileButton>
      if @is_refused {
        <p class="danger" role="alert">"That file isn't a backup from this gradebook."</p>
      }
      <button class="ghost" on.click={dialogs.close()}>"Close"</button>
    </div>
  </dialog.Dialog>
}

fn read_backup(text: Str) -> Book? {
  backup = try json.try_decode<Book>(text)
  if backup.categories.is_empty() { none } else { backup }
}

fn download(text: Str, extension: Str) {
  Files.download(File([text], "{gradebook.book.name}.{extension}"))
}
