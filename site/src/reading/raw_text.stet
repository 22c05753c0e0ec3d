// Helpers for text that hasn't been read by any stage.

// Ends every line with a line break.
pub fn join_lines(lines: [Str]) -> Text { lines.map(line => "{line}\n").join("") }

// Drops the blank lines at both ends, but for those at the bottom that are above line `min_end`.
pub fn without_blank_ends(text: Str, min_end: Int = 0) -> Text {
  lines = text.lines()
  first = lines.find_where(line => not line.is_blank()) else return ""
  last = lines.find_last_where(line => not line.is_blank()) else first
  join_lines(lines[first..max(last + 1, min_end)])
}
