// Scrolls a list to a row, if the lists are beside the roll. On a narrower screen app.css puts them
// below it, and following along would scroll the roll away.
pub fn follow_row(list_id: Str, row_key: Str) {
  if Window.matches_media("(min-width: 70.01rem)") { Window.reveal_row(list_id, row_key) }
}
