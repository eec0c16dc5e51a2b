// Small pieces that several views share.
import ../rules/drops { Total }
import ../rules/numbers { Amount, Percent, short }

// style.css has this many colors for categories.
const category_colors = 6

pub fn category_class(position: Size) -> HtmlName { "category-{position % category_colors}" }

pub fn percent_text(percent: Percent?) -> Text {
  if percent is some(it) { "{it}%" } else { "–" }
}

// As in "47 of 55 points".
pub fn points_text(total: Total) -> Text {
  "{short(Amount.units(total.earned))} of {short(Amount.units(total.possible))} points"
}

pub view LetterBadge(name: Str) {
  <span class="letter" data-letter={name}>{name}</span>
}
