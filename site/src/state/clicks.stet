// Tells a double click that's meant for the grid from one that closed something in front of it,
// whose second half lands on whatever was behind. Stet drops that half's click, if it's quick, but
// not its mousedown or its dblclick.

// Whether the latest first press was in the page's <main>, and the pointer has been there since.
// Going onto a dialog or a menu counts as leaving.
var began_in_main = false

pub fn press_main(event: PointerEvent) {
  if event.click_count <= 1 { @began_in_main = true }
}

pub fn leave_main() { @began_in_main = false }

pub fn is_stray(event: PointerEvent) -> Bool { event.click_count > 1 and not @began_in_main }
