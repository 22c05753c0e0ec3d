// Breaks a passage into rows of text.
import ../thread/passages { joined }
import ../thread/word { Word }

// Breaks where the speaker did, and wherever a row of prose would be wider than `width`.
pub fn wrap(words: [Word], width: Int) -> List<List<Word>> {
  // The rows have the same words in the same order, and a line of code has a row to itself.
  claim joined(result) == words
  claim every row in result {
    row.size == 1 or (row.size > 1 and row.all(word => not word.is_code))
  }

  var rows = List<List<Word>>(), row = List<Word>(), used = 0
  for word in words {
    // A row that began with ">" would be read as a deeper quotation.
    fits = used + word.text.char_count() <= width or word.text.starts_with(">")
    runs_on = word.opening == :space and fits and not word.is_code
    if row.first() is some(first) and (first.is_code or not runs_on) {
      rows.push(replace(edit row, []))
      used = 0
    }

    row.push(word)
    used += word.text.char_count() + 1
  }

  if not row.is_empty() { rows.push(row) }
  rows
}

pub fn text_of(row: [Word]) -> Text {
  claim if row.size == 1 { result == row[0].text }

  if row is [only] { only.text } else { row.map(word => copy word.text).join(" ") }
}

// How many empty lines go before a word that isn't its passage's first.
pub fn gap_before(word: Word) -> Int {
  match word.opening {
    :space | :line => 0
    :paragraph(blank_lines) => if word.is_code { blank_lines } else { 1 }
    :unknown => 1
  }
}

// Writes a passage as plain text, with `prefix` before every line.
pub fn write(words: [Word], prefix: Str, width: Int) -> List<Text> {
  // Each line of code is written out byte for byte.
  claim every word in words { not word.is_code or has_line(result, prefix, word) }

  all = wrap(words, width)
  var lines = List<Text>()
  for i, row in all {
    invariant every word in joined(all[..i]) { not word.is_code or has_line(lines, prefix, word) }

    if i > 0 { lines.grow_by(gap_before(row[0]), prefix.trim_end()) }
    lines.push(prefix + text_of(row))
  }

  lines
}

spec fn has_line(lines: [Text], prefix: Str, word: Word) -> Bool {
  any line in lines { line == prefix + word.text }
}
