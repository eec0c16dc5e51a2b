// What a forecast leaves out, and what it takes for granted.
import ../rules/course { Category }
import ../rules/numbers { short }

pub view LeftOut(categories: [Category]) {
  for it in categories {
    <p class="warning">
      <b>"{it.name} ({short(it.weight)}%)"</b> " has no assignments yet, so it's left out."
    </p>
  }
}

pub view Assumptions() {
  <small class="muted">
    "Forecasts count only the assignments added so far, and change if more work is late or excused."
  </small>
}
