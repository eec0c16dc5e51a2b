test "a final suffix makes no difference to a sort, however it's set off" {
  name = each("Al King", "King", "de la Cruz, Ana", "Ada K.", "Zoë Li")
  before = each(" ", ", ", ",", " , ", "\u{a0}")
  for suffix in ["Jr", "Sr", "II", "III", "IV"] {
    for after in ["", ".", ".\u{a0}"] {
      expect split("{name}{before}{suffix}{after}") == split(name)
    }
  }
}

test "nothing else is taken for a suffix, and nor is a whole name" {
  (name, last) = each(
    ("Jr.", "Jr."),
    ("III", "III"),
    ("Al King V", "V"),
    ("Henry VIII", "VIII"),
    ("DAN AVIV", "AVIV"),
    ("Naoki Ii", "Ii"),
    ("Al King jr", "jr"),
    ("Jr King", "King"),
    ("Al King Jr. III", "Jr."),
  )
  expect split(name).last == last
}
