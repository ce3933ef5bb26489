// How the page words its figures.

pub fn turnout(in_fives: Int) -> Text {
  if in_fives == 0 { "Fewer than 5" } else { "{in_fives} or more" }
}
