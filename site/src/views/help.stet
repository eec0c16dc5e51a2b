// The keys, and how grades are worked out.
import widgets/dialog
import widgets/shortcuts { Command }
import ../state/commands
import ../state/dialogs

// state/keys.stet handles these, and they're listed here only to be shown.
const grid_keys: List<Command<Int>> = [
  Command { id: 1, label: "Keep a score and go down", keys: "enter" },
  Command { id: 2, label: "Missing", keys: "m" },
  Command { id: 3, label: "Late, or on time again", keys: "l" },
  Command { id: 4, label: "Excused", keys: "e" },
  Command { id: 5, label: "Clear", keys: "delete" },
  Command { id: 6, label: "Edit a cell", keys: "f2" },
  Command { id: 7, label: "Select more cells", keys: "shift+down" },
  Command { id: 8, label: "Copy", keys: "mod+c" },
  Command { id: 9, label: "Paste from a spreadsheet", keys: "mod+v" },
]

pub view Help() {
  <dialog.Dialog class="help" aria-label="Help" on.close={dialogs.close()}>
    <div class="halves">
      <section>
        <h2>"Keys"</h2>
        <shortcuts.Sheet commands={grid_keys}/>
        <shortcuts.Sheet commands={commands.all}/>
      </section>
      <section>
        <h2>"How grades work"</h2>
        <Explanation/>
        <button class="primary" on.click={dialogs.close()}>"Back to grading"</button>
      </section>
    </div>
  </dialog.Dialog>
}

view Explanation() {
  <p>
    <b>"Missing work counts as a percentage of its points. "</b>
    "Each category sets that, in Weights and drops. "
    "It's a floor too: no score counts for less, even after a late penalty. "
    "Excused and ungraded work is left out altogether."
  </p>
  <p>
    <b>"A category goes by points. "</b>
    "The course grade weighs the categories that have something graded, and is rounded to a tenth."
  </p>
  <p>
    <b>"The best score to drop isn't always the lowest. "</b>
    "Take 2/5, 13/20 and 45/50. Dropping the 40% leaves 82.9%, but dropping the 65% leaves 85.5%, "
    "because that quiz is larger."
  </p>
  <p>
    "Each student gets the drops that help them most. They're "
    <s>"struck through"</s>
    " in the grid."
  </p>
}
