// What README.md and NOTES.md tell a player.
const readme: [u8] = embed "../README.md"
const notes: [u8] = embed "../NOTES.md"

// Returns the words, with single spaces between them.
fn prose(document: [u8]) -> Text { document.utf8_lossy().words().list().join(" ") }

test "neither document plays down the opening screen's hint" {
  sentences = prose(each(readme, notes)).split_text(". ").map(sentence => sentence.lower_ascii())
  for sentence in sentences.filter(sentence => sentence.contains("hint")) {
    expect not sentence.contains("slight") and not sentence.contains("little")
  }
}

test "the README gives the size of the opening screen's hint, and the notes point there" {
  expect prose(readme).contains(
    each(
      "| The owner, by eye | 59% | 45% | 43% |",
      "| The owner, by a fitted score | 69% | 60% | 56% |",
      "| The owner, by chance | 33% | 33% | 33% |",
      "| The number, by a fitted score | 39% | 27% | 25% |",
      "| The number, by chance | 25% | 20% | 17% |",
    )
  )

  expect prose(notes).contains("README.md gives the figures")
}

test "the README doesn't print the load of day 12" {
  expect not prose(readme).contains("H M A C F")
}
