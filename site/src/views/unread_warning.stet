// The warning about saved classes that couldn't be read, with their download.
import browser
import icons { Icon }
import ../state/cursor
import ../state/unread

pub view UnreadWarning() {
  if unread.texts.is_empty() { return }

  <div class="alert warning" role="alert">
    <p>
      "Classes that were saved in this browser couldn't be read. "
      "Download them, just as they were stored, before you dismiss this."
    </p>
    for at, text in unread.texts key at {
      <button class="small" on.click={download(text)}>
        <Icon name={icons.download}/>
        if unread.texts.size == 1 { "Download" } else { "Download {at + 1} of {unread.texts.size}" }
      </button>
    }
    <button class="ghost small" on.click={dismiss()}>"Dismiss"</button>
  </div>
}

fn download(text: Str) {
  Files.download(File([text], "Unreadable classes.txt"))
  cursor.focus_grid()
}

fn dismiss() {
  unread.dismiss()
  cursor.focus_grid()
}
