// From the columns that wrapping counts to the characters of a row's text.
part of rows

// Each word is counted with a space.
spec fn columns_of(row: [Word]) -> Int { row.sum(word => word.text.char_count() + 1) }

spec fn glued_columns(words: [Word], start: Int) -> Int {
  decreases words.size - start
  claim result >= 0

  word = words.get(start) else return 0
  if is_glued(word) { 1 + word.text.char_count() + glued_columns(words, start + 1) } else { 0 }
}

proof fn characters_add_up(front: [u8], back: [u8]) {
  claim (front + back).char_count() == front.char_count() + back.char_count()

  if back.size > 0 { characters_add_up(front, back[..back.size - 1]) }
}

proof fn spaced_columns(row: [Word]) {
  claim if row.size > 0 { spaced(row).char_count() == columns_of(row) - 1 }

  if row.size > 1 {
    before = row[..row.size - 1]
    spaced_columns(before)
    characters_add_up(spaced(before) + " ", row[row.size - 1].text)
  }
}
