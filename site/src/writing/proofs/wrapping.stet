// What cutting text at a space, or joining it into lines, does to its words and its lines.
part of wrapping

spec fn words_in(lines: [[u8]]) -> [[u8]] { lines.flat_map(line => line.word_list()) }

proof fn words_after_spaces(text: [u8], start: Int) {
  require 0 <= start <= text.word_start(0)
  claim text[start..].word_list() == text.word_list()
}

proof fn words_at_space(text: [u8], at: Int) {
  require 0 <= at < text.size and text[at].is_space()
  decreases text.size
  claim text.word_list() == text[..at].word_list() + text[at..].word_list()

  start = text.word_start(0)
  if start < at {
    end = text.word_end(start + 1)
    words_at_space(text[end..], at - end)
  }
}

proof fn words_at_break(line: Str, at: Int) {
  require 0 <= at < line.size and line[at].is_space()
  claim line.bytes.word_list()
    == line.bytes[..at].word_list() + line[at..].trim_start().bytes.word_list()

  words_at_space(line, at)
  words_after_spaces(line.bytes[at..], line.bytes[at..].word_start(0))
}

proof fn words_of_lines(lines: [[u8]]) {
  claim lines.join("\n").word_list() == words_in(lines)

  if lines.size > 1 { words_of_lines(lines[..lines.size - 1]) }
}

proof fn lines_split_again(lines: [[u8]]) {
  require lines.size > 0 and lines.all(line => not line.has('\n'))
  claim lines.join("\n").parts('\n') == lines

  if lines.size > 1 { lines_split_again(lines[..lines.size - 1]) }
}

spec fn is_break(line: [u8], at: Int) -> Bool {
  require 0 <= at < line.size

  next = line.word_start(at)
  line[at].is_space()
    and (at == 0 or not line[at - 1].is_space())
    and (next == line.size or (at > 0 and line[next] != '>'))
}

// A space between two words is in a run of them, which would have a break at its start.
proof fn sign_follows(line: [u8], at: Int) {
  require line.word_start(0) <= at < line.size and line[at].is_space()
  require every before in 0..=at { not is_break(line, before) }
  claim line.get(line.word_start(at)) == '>'

  if line[at - 1].is_space() { sign_follows(line, at - 1) }
}

proof fn settled_without_break(line: [u8], end: Int, width: Int) {
  require 0 <= end <= line.size and every at in 0..end { not is_break(line, at) }
  claim is_settled(line[..end], width)

  prove every at in line.word_start(0) + 1..end {
    line[at].is_space() or not line[at - 1].is_space() or line[at] == '>'
  } by {
    if line[at - 1].is_space() { sign_follows(line, at - 1) }
  }
}
