// With a space between them, these two fill a line of 50.
const long = "a".repeat(44)
const short = "bbbbb"

fn at_50(text: Str) -> List<Text> { wrap(text, 50).split('\n').list().map(line => "{line}") }

test "the width is a whole number from 50 to 120, and anything else counts as 76" {
  expect ["50", " 72 ", "120"].map(typed => Setting.read(typed))
    == [Setting { width: 50 }, Setting { width: 72 }, Setting { width: 120 }]
  expect Setting.read(each("", " ")) == Setting { width: none }
  expect Setting.read(each("49", "121", "-72", "72.0", "7 2", "1e2", "9".repeat(30)))
    == Setting { width: 76, is_mistake: true }
}

test "a line breaks at the last space that fits, counting characters and not bytes" {
  expect at_50("{long} {short} c") == ["{long} {short}", "c"]
  expect at_50("{long} {short}b c") == [long, "{short}b c"]
  expect at_50("{long} ëü€😀é c") == ["{long} ëü€😀é", "c"]
}

test "my own line breaks stay, and with no width nothing changes" {
  text = "One,\n\n{long} {short} c\ntwo.\n"
  expect at_50(text) == ["One,", "", "{long} {short}", "c", "two.", ""]
  expect wrap(text, none) == text
}

test "the spaces at a new break go, and all others stay" {
  expect at_50("  a  b   {long}   c  d \n-- ") == ["  a  b", "{long}   c", "d ", "-- "]
  expect wrap_line("  a  b \t {long}\t  c  d ", 50) == ["  a  b", "{long}\t  c", "d "]
}

test "spaces at either end of a line never make an empty one" {
  expect at_50("{long} {short}  \nc") == ["{long} {short}", "c"]
  expect at_50("a\n{" ".repeat(60)}\nc") == ["a", "", "c"]
  expect at_50("   {long}{short} c") == ["   {long}{short}", "c"]
}

test "a word is never split, even at a hyphen or a no-break space" {
  word = "{long}{each("-", "\u{a0}")}{long}"
  expect at_50("a {word} c") == ["a", word, "c"]
}

test "no new line starts with a quote marker" {
  expect at_50("{long} {short} > c") == [long, "{short} > c"]
  expect at_50("{long} {short} >> >= c") == [long, "{short} >> >= c"]
  expect at_50("{long}{short} > c") == ["{long}{short} >", "c"]
}

test "a tag stays on one line" {
  tag = each("Fixes: ", "Link: ", "Link:", "Closes: ", "Cc:\t", "Acked-by: ", "Co-developed-by: ")
  expect at_50("{tag}{long} {long}") == ["{tag}{long} {long}"]
}

test "a line that only looks like a tag is wrapped" {
  start = each("Fixes", "Note:", "fixes:", " Cc:", "Written by:", "So Acked-by:", "Acked-by")
  expect at_50("{start} a {long}{short}") == ["{start} a", "{long}{short}"]
}

test "a tag that wrapping brings to the front of a line is wrapped too" {
  expect at_50("{long} {short} Cc: {long} {short}") == ["{long} {short}", "Cc: {long}", short]
}

table Gap | text: Str {
  space   | " "
  spaces  | "   "
  tab     | "\t"
  wide    | "                                                            "
}

table Letter | text: Str {
  plain      | "a"
  accented   | "ë"
  sign       | ">"
}

type Length = Int where 1 <= it <= 60

// The model fills rows from whole words, each with the spaces before it.
test "a line is wrapped as a plain model wraps it, unless it's a quotation or is spaced as code" (
  drawn: List<(Gap, Letter, Length)>,
  is_indented: Bool,
  width: Width,
) {
  var units = List<Text>()
  for at, (gap, letter, length) in drawn {
    word = "{if at > 0 or is_indented { gap.text } else { "" }}{letter.text.repeat(length)}"
    if at > 0 and letter == :sign { units[units.size - 1].add(word) } else { units.push(word) }
  }

  var rows: List<Text> = [""]
  for at, unit in units {
    if at == 0 or (rows[rows.size - 1] + unit).char_count() <= width {
      rows[rows.size - 1].add(unit)
    } else {
      rows.push(unit.trim_start())
    }
  }

  line = units.join("")
  is_exact = line.trim_start().starts_with(">") or line.has('\t') or line.contains("    ")
  expect wrap_line(line, width) == rows
  expect wrap(line, width) == if is_exact { line } else { rows.join("\n") }
}
