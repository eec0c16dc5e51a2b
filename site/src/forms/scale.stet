// Choosing the letters, and where each begins.
import ../rules/letters { Cutoff, Letter, Scale }
import ../state/gradebook
import ../views/figures { LetterBadge }
import ./follow { Follow }
import ./form_dialog { FormDialog }

data Row { key name: Text, cutoff: Cutoff? }

fn rows_for(scale: Scale) -> List<Row> {
  scale.letters.map(it => Row { name: it.name, cutoff: it.cutoff })
}

// Returns none if a cutoff is blank or out of order.
fn scale_from(rows: [Row]) -> Scale? {
  var filled = List<Letter>()
  for row in rows {
    filled.push(Letter { name: row.name, cutoff: try row.cutoff })
  }

  if letters.is_descending(filled) { Scale { letters: filled } } else { none }
}

pub view ScaleForm() {
  live saved = rows_for(gradebook.book.scale)
  var rows = @saved
  live has_saved_letters = @rows.map(it => it.name) == @saved.map(it => it.name)
  live scale = scale_from(@rows)

  <FormDialog
    title="Letter scale"
    accept="Save"
    can_accept={@scale is not none}
    on.accept={if @scale is some(scale) { gradebook.change(book => book.set_scale(scale)) }}
  >
    <div class="row">
      <span class="muted">"Start from"</span>
      <button type="button" class="small" on.click={@rows = rows_for(letters.plain)}>
        "Plain letters"
      </button>
      <button type="button" class="small" on.click={@rows = rows_for(letters.plus_and_minus)}>
        "Plus and minus"
      </button>
    </div>
    <div class="cutoffs">
      for at, row in @rows {
        <div>
          <LetterBadge name={row.name}/>
          <input aria-label="Lowest {row.name}" inputmode="decimal" value={edit @rows[at].cutoff}/>
          if @has_saved_letters {
            <Follow field={edit @rows[at].cutoff} saved={@saved[at].cutoff}/>
          }
        </div>
      }
    </div>
    <Follow field={edit @rows} saved={@saved}/>
    if @scale is none {
      <p class="danger" role="alert">
        "Give each letter a percentage that's lower than the one before it."
      </p>
    } else {
      <p class="muted">
        "Each is the lowest percentage for its letter. Anything below them all is an F."
      </p>
    }
  </FormDialog>
}
