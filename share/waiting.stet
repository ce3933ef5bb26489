// What the screens say of a round that waits, and what the server refuses another round with.
pub fn message(year: Int) -> Text {
  "The {year} round has closed, and is waiting for an organizer."
}
