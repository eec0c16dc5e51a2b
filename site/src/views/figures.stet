// Small pieces that several views share.
import ../rules/numbers { Percent }

// style.css has this many colors for categories.
const category_colors = 6

pub fn category_class(position: Size) -> HtmlName { "category-{position % category_colors}" }

pub fn percent_text(percent: Percent?) -> Text {
  if percent is some(it) { "{it}%" } else { "–" }
}

pub view LetterBadge(name: Str) {
  <span class="letter" data-letter={name}>{name}</span>
}
