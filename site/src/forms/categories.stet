// Setting each category's weight, drops and late penalty, and what its missing work counts as.
import icons { Icon }
import ../rules/course { Category }
import ../rules/numbers { Amount, WholePercent, short }
import ../state/gradebook
import ./follow { Follow }
import ./form_dialog { FormDialog }
import ./typed_amounts { TypedWeight, as_weight }

// A category as it's being typed. A new one has a negative id, which no saved one has.
data Row {
  key id: Int,
  name: Text = "",
  weight: TypedWeight? = none,
  drops: Size? = 0,
  late_penalty: WholePercent? = 0,
  missing_percent: WholePercent? = 0,
  has_work: Bool = false,
}

fn row_for(category: Category) -> Row {
  Row {
    id: category.id,
    name: category.name,
    weight: F64(category.weight),
    drops: category.drops,
    late_penalty: category.late_penalty,
    missing_percent: category.missing_percent,
    has_work: not category.assignments.is_empty(),
  }
}

fn Row.category(self) -> Category? {
  Category {
    id: @id,
    name: @name.trim(),
    weight: try as_weight(try @weight),
    drops: try @drops,
    late_penalty: try @late_penalty,
    missing_percent: try @missing_percent,
  }
}

pub view CategoriesForm() {
  var rows = gradebook.book.categories.map(row_for)
  var removed: List<Int> = []
  var added = 0
  live total: Amount = @rows.sum(row => as_weight(row.weight else 0.0) else 0)

  task follow_categories_that_come_and_go {
    restart on gradebook.book.categories.map(it => it.id)

    @rows.retain(row => row.id < 0 or gradebook.book.category(row.id) is not none)
    for it in gradebook.book.categories {
      if not @removed.has(it.id) and @rows.all(row => row.id != it.id) { @rows.push(row_for(it)) }
    }
  }

  fn add() {
    @added += 1
    @rows.push(Row { id: -@added })
  }

  fn save() {
    gradebook.change(book => {
      for row in @rows {
        book.put_category(row.category() else panic("every field is required"))
      }

      for id in @removed { book.remove_empty_category(id) }
    })
  }

  <FormDialog
    title="Weights and drops"
    accept="Save"
    is_wide
    can_accept={not @rows.is_empty() and @rows.all(row => not row.name.is_blank())}
    on.accept={save()}
  >
    view extra() {
      <button type="button" class="ghost" on.click={add()}>
        <Icon name={icons.plus}/>"Add category"
      </button>
    }
    <div class="rows" tabindex="-1">
      <div class="fields headings" aria-hidden="true">
        <span>"Category"</span>
        <span>"Weight, %"</span>
        <span>"Scores to drop"</span>
        <span>"Late penalty, %"</span>
        <span>"Missing counts as, %"</span>
      </div>
      for at, row in @rows {
        <Fields
          row={edit @rows[at]}
          number={at + 1}
          is_only={@rows.size == 1}
          on.remove={@removed.push(@rows.remove(at).id)}
        />
      }
    </div>
    <p id="weight-total" class={if @total == 100 { "success" } else { "warning" }}>
      {describe_total(@total)}
    </p>
    <p class="muted">
      "Each student gets the drops that help them most, and always keeps one score. "
      "Late work loses that percentage of its score. "
      "Missing work counts as that percentage of its points. "
      "That's a floor too: no score counts for less, even after a late penalty. "
      "To delete a category, move or delete its assignments first."
    </p>
  </FormDialog>
}

view Fields(edit row: Row, number: Int, is_only: Bool, on.remove) {
  <div class="fields">
    <input
      aria-label="Name of category {number}"
      required
      autofocus={@row.id < 0}
      value={edit @row.name}
    />
    <input
      aria-label="Weight of category {number}"
      required
      inputmode="decimal"
      value={edit @row.weight}
    />
    <input
      aria-label="Scores to drop in category {number}"
      required
      inputmode="numeric"
      value={edit @row.drops}
    />
    <input
      aria-label="Late penalty in category {number}"
      required
      inputmode="numeric"
      value={edit @row.late_penalty}
    />
    <input
      aria-label="Missing counts as in category {number}"
      required
      inputmode="numeric"
      value={edit @row.missing_percent}
    />
    <button
      type="button"
      class="ghost icon"
      aria-label="Delete category {number}"
      title={if @row.has_work { "Move or delete its assignments first." } else { "Delete" }}
      disabled={@row.has_work or is_only}
      on.click={on.remove()}
    >
      <Icon name={icons.trash_2}/>
    </button>
  </div>
  if gradebook.book.category(@row.id).map(row_for) is some(saved) {
    <Follow field={edit @row.name} saved={saved.name}/>
    <Follow field={edit @row.weight} saved={saved.weight}/>
    <Follow field={edit @row.drops} saved={saved.drops}/>
    <Follow field={edit @row.late_penalty} saved={saved.late_penalty}/>
    <Follow field={edit @row.missing_percent} saved={saved.missing_percent}/>
    <Follow field={edit @row.has_work} saved={saved.has_work}/>
  }
}

fn describe_total(total: Amount) -> Text {
  if total == 100 { return "The weights add up to 100%." }
  if total == 0 { return "With no weights, nobody will have a grade." }
  "The weights add up to {short(total)}%, so they'll be scaled to make 100%."
}
