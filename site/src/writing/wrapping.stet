// Wraps what the reader types into her reply, at the width that she chose.

part proofs/wrapping

pub type Width = Int where 50 <= it <= 120

pub const default_width: Width = 76

const tag_names: List<Text> = ["Fixes:", "Link:", "Closes:", "Cc:"]

// What "Wrap at" holds. An empty field gives no width.
pub data Setting { width: Width?, is_mistake: Bool = false }

pub fn Setting.read(typed: Str) -> Setting {
  if typed.is_blank() { return Setting { width: none } }
  if typed.trim().to_int() is some(number) and Width.of(number) is some(width) {
    return Setting { width }
  }

  Setting { width: default_width, is_mistake: true }
}

// Wraps each line by itself. With no width, the text stays as it is.
pub fn wrap(text: Str, width: Width?) -> Text {
  // No word is lost, added, split or moved.
  claim result.bytes.word_list() == text.bytes.word_list()
  claim if width is none { result == text }

  columns = width else return text
  lines = text.split('\n').list()
  var rows = List<Text>()
  for at, line in lines {
    invariant words_in(rows) == words_in(lines[..at])

    rows.extend(wrap_line(line, columns))
  }

  proof parts_rejoin(text, lines, "\n")
  proof words_of_lines(lines)
  proof words_of_lines(rows)
  rows.join("\n")
}

// With no width, no line is too long.
pub fn count_long_lines(text: Str, width: Width?) -> Int {
  columns = width else return 0
  text.lines().count(line => line.char_count() > columns)
}

fn wrap_line(line: Str, width: Width) -> List<Text> {
  claim words_in(result) == line.bytes.word_list()

  if is_tag(line) { return [line] }
  var rows = List<Text>(), rest = line
  while find_break(rest, width) is some(at) {
    invariant words_in(rows) + rest.bytes.word_list() == line.bytes.word_list()

    proof words_at_break(rest, at)
    rows.push(rest[..at])
    rest = rest[at..].trim_start()
    if rest.is_empty() { return rows }
  }

  rows.push(rest)
  rows
}

// Tools read a tag from one line.
fn is_tag(line: Str) -> Bool {
  first_word = line.bytes[..line.bytes.find_where(byte => byte.is_space()) else line.size]
  first_word.ends_with("-by:") or tag_names.any(name => line.starts_with(name))
}

// Finds the last break that fits, or else the first that there is. A line that fits needs none.
fn find_break(line: Str, width: Width) -> Int? {
  claim if result is some(at) { 0 <= at < line.size and line[at].is_space() }

  limit = line.first_chars(width).size
  if limit == line.size { return none }
  for at in reverse 0..=limit {
    if can_break(line, at) { return at }
  }

  for at in limit + 1..line.size {
    if can_break(line, at) { return at }
  }

  none
}

// A break is where a run of spaces starts, unless that's an indent.
fn can_break(line: Str, at: Int) -> Bool {
  if not line[at].is_space() or (at > 0 and line[at - 1].is_space()) { return false }
  below = line[at..].trim_start()

  // A row that began with ">" would be read as a quotation.
  below.is_empty() or (at > 0 and not below.starts_with(">"))
}
