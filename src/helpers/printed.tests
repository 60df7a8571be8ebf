// Reads what the game prints. The models use this too, so it calls none of the game's code.

// Undoes the wrapping of a paragraph, and the indent of its rows.
pub fn unwrapped(text: Str) -> Text { text.lines().map(row => row.trim_start()).join(" ") }

// Returns each paragraph on a line of its own.
pub fn paragraphs(text: Str) -> List<Text> { text.split_text("\n\n").map(part => unwrapped(part)) }

// Returns the paragraph that starts this way, just as it's printed.
pub fn section(text: Str, start: Str) -> Text {
  text.split_text("\n\n").first_where(part => part.starts_with(start))
    else panic("no {start} in {text}")
}

pub fn expect_tidy(text: Str) {
  expect text.is_ascii() and text.lines().all(row => row.size <= 78)
}
