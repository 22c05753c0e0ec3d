// Wraps what the reader types into her reply, at the width that she chose.
import ../reading/tags { is_typed_tag, opens_with_tag }
import ./typed { exact_lines }

part proofs/wrapping

pub type Width = Int where 50 <= it <= 120

pub const default_width: Width = 76

// What "Wrap at" holds. An empty field gives no width.
pub data Setting { width: Width?, is_mistake: Bool = false }

pub fn Setting.read(field: Str) -> Setting {
  if field.is_blank() { return Setting { width: none } }
  if field.trim().to_int() is some(number) and Width.of(number) is some(width) {
    return Setting { width }
  }

  Setting { width: default_width, is_mistake: true }
}

// Wraps each line of prose by itself. With no width, the text stays as it is.
pub fn wrap(text: Str, width: Width?) -> Text {
  // No word is lost, added, split or moved.
  claim result.bytes.word_list() == text.bytes.word_list()
  claim if width is none { result == text }

  // Only a tag, a quotation or code as it was typed, or a line that can't be wrapped, is over the
  // width.
  claim if width is some(columns) {
    every row in result.bytes.parts('\n') {
      is_settled(row, columns) or is_exempt(row, text.bytes.parts('\n'), exact_lines(text))
    }
  }

  // A tag, a quotation, code, or a line that fits, comes through whole.
  claim every at, line in text.bytes.parts('\n') {
    if width is some(columns) and (stays_whole(line, columns) or exact_lines(text).has(at)) {
      result.bytes.parts('\n').has(line)
    }
  }

  columns = width else return text
  lines = text.split('\n').list()
  exact = exact_lines(text)
  var rows = List<Text>()
  for at, line in lines {
    invariant words_in(rows) == words_in(lines[..at])
    invariant rows.size >= at and every row in rows {
      not row.has('\n') and (is_settled(row, columns) or is_exempt(row, lines, exact))
    }

    invariant every i, above in lines[..at] {
      if stays_whole(above, columns) or exact.has(i) { rows.has(above) }
    }

    if exact.has(at) { rows.push(line) } else { rows.extend(wrap_line(line, columns)) }
  }

  proof parts_rejoin(text, lines, "\n")
  proof words_of_lines(lines)
  proof words_of_lines(rows)
  proof lines_split_again(rows)
  rows.join("\n")
}

// With no width, no line is too long.
pub fn count_long_lines(text: Str, width: Width?) -> Int {
  columns = width else return 0
  text.lines().count(line => line.char_count() > columns)
}

fn wrap_line(line: Str, width: Width) -> List<Text> {
  claim words_in(result) == line.bytes.word_list() and result.size > 0
  claim if not line.has('\n') { result.all(row => not row.has('\n')) }
  claim if stays_whole(line, width) {
    result == [line]
  } else {
    result.all(row => is_settled(row, width))
  }

  if is_typed_tag(line) { return [line] }
  var rows = List<Text>(), rest = line
  while find_break(rest, width) is some(at) {
    invariant words_in(rows) + rest.bytes.word_list() == line.bytes.word_list()
    invariant rows.all(row => is_settled(row, width))

    proof words_at_break(rest, at)
    rows.push(rest[..at])
    rest = rest[at..].trim_start()
    if rest.is_empty() { return rows }
  }

  rows.push(rest)
  rows
}

// Finds the last break that fits, or else the first that there is. A line that fits needs none.
fn find_break(line: Str, width: Width) -> Int? {
  claim if result is some(at) { 0 <= at < line.size and line[at].is_space() }
  claim is_settled(line.bytes[..result else line.size], width)
  claim if line.char_count() <= width { result is none }

  limit = line.first_chars(width).size
  if limit == line.size { return none }
  for at in reverse 0..=limit {
    if can_break(line, at) { return at }
  }

  for at in limit + 1..line.size {
    proof settled_without_break(line, at, width)
    if can_break(line, at) { return at }
  }

  proof settled_without_break(line, line.size, width)
  none
}

// A break is where a run of spaces starts, unless that's an indent.
fn can_break(line: Str, at: Int) -> Bool {
  proved require 0 <= at < line.size
  claim result == is_break(line, at)

  if not line[at].is_space() or (at > 0 and line[at - 1].is_space()) { return false }
  below = line[at..].trim_start()

  // A row that began with ">" would be read as a quotation.
  below.is_empty() or (at > 0 and not below.starts_with(">"))
}

// A line fits, or else each of its words after the first starts with ">".
spec fn is_settled(line: [u8], width: Int) -> Bool {
  line.char_count() <= width or every at in line.word_start(0) + 1..line.size {
    line[at].is_space() or not line[at - 1].is_space() or line[at] == '>'
  }
}

spec fn is_exempt(row: [u8], lines: [[u8]], exact: Set<Int>) -> Bool {
  any at, line in lines { line == row and (opens_with_tag(line) or exact.has(at)) }
}

spec fn stays_whole(line: [u8], width: Int) -> Bool {
  line.char_count() <= width or opens_with_tag(line)
}
