// Breaks a passage into rows of text.
import ../thread/passages { joined }
import ../thread/word { Word }

part proofs/rows

// Breaks where the speaker did, and wherever a row of prose would be wider than `width`. No row
// starts with a word that's glued to the one before. It sticks out, or if `is_strict` takes that
// one down with it.
pub fn wrap(words: [Word], width: Int, is_strict: Bool) -> List<List<Word>> {
  // The rows have the same words in the same order, and a line of code has a row to itself.
  claim joined(result) == words
  claim every row in result { row.size > 0 and has_code_alone(row) }
  claim if is_strict { result.all(row => is_settled(row, width)) }

  var rows = List<List<Word>>(), row = List<Word>(), used = 0
  for at, word in words {
    invariant rows.all(above => above.size > 0 and has_code_alone(above)) and has_code_alone(row)
    invariant used == columns_of(row)
    invariant if is_strict {
      rows.all(above => is_settled(above, width))
        and (is_one_piece(row) or used + glued_columns(words, at) <= width + 1)
    }

    proof spaced_columns(row)
    fits = is_glued(word)
      or used + word.text.char_count() + (if is_strict { glued_width(words, at + 1) } else { 0 })
        <= width
    runs_on = word.opening == :space and fits and not word.is_code
    if row.first() is some(first) and (first.is_code or not runs_on) {
      rows.push(replace(edit row, []))
      used = 0
    }

    row.push(word)
    used += word.text.char_count() + 1
  }

  if not row.is_empty() { rows.push(row) }
  rows
}

// A row that began with ">" would be read as a deeper quotation.
fn is_glued(word: Word) -> Bool {
  word.opening == :space and not word.is_code and word.text.starts_with(">")
}

// The columns that the glued words from `start` take, with the space before each.
fn glued_width(words: [Word], start: Size) -> Int {
  claim result == glued_columns(words, start)

  var columns = 0, at = start
  while at < words.size and is_glued(words[at]) {
    columns += 1 + words[at].text.char_count()
    at += 1
  }

  columns
}

pub spec fn spaced(row: [Word]) -> [u8] { row.map(word => word.text.bytes).join(" ") }

spec fn has_code_alone(row: [Word]) -> Bool { row.size == 1 or row.all(word => not word.is_code) }

// A row fits, or else there's nowhere to break it.
pub spec fn is_settled(row: [Word], width: Int) -> Bool {
  spaced(row).char_count() <= width or is_one_piece(row)
}

spec fn is_one_piece(row: [Word]) -> Bool {
  every at in 1..row.size { row[at].text.starts_with(">") }
}

pub fn text_of(row: [Word]) -> Text {
  claim result == spaced(row)
  claim if row.size == 1 { result == row[0].text }

  if row is [only] { only.text } else { row.map(word => copy word.text).join(" ") }
}

// How many empty lines go before a word that isn't its passage's first.
pub fn gap_before(word: Word) -> Int {
  match word.opening {
    :space | :line => 0
    :paragraph(blank_lines) => if word.is_code { blank_lines } else { 1 }
    :unknown => 1
  }
}

// Wraps a passage, and gives each empty line in it a row with no words.
pub fn lay_out(words: [Word], width: Int, is_strict: Bool = false) -> List<List<Word>> {
  claim joined(result) == words
  claim every row in result { has_code_alone(row) }
  claim if is_strict { result.all(row => is_settled(row, width)) }

  all = wrap(words, width, is_strict)
  var rows = List<List<Word>>()
  for i, row in all {
    invariant joined(rows) == joined(all[..i])

    if i > 0 {
      for _ in 0..gap_before(row[0]) { rows.push([]) }
    }

    rows.push(row)
  }

  rows
}

// Writes a passage as lines of plain text.
pub fn write(words: [Word], width: Int) -> List<Text> {
  // Each line of code is written out byte for byte.
  claim every word in words { not word.is_code or result.has(word.text) }

  lay_out(words, width).map(row => text_of(row))
}
