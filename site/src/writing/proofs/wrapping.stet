// How words behave when text is cut or joined at a space.
part of wrapping

spec fn words_in(lines: [[u8]]) -> [[u8]] { lines.flat_map(line => line.word_list()) }

proof fn words_after_spaces(text: [u8], start: Int) {
  require 0 <= start <= text.word_start(0)
  claim text[start..].word_list() == text.word_list()
}

proof fn words_at_space(text: [u8], at: Int) {
  require 0 <= at < text.size and text[at].is_space()
  decreases text.size
  claim text.word_list() == text[..at].word_list() + text[at..].word_list()

  start = text.word_start(0)
  if start < at {
    end = text.word_end(start + 1)
    words_at_space(text[end..], at - end)
  } else {
    words_after_spaces(text, at)
  }
}

proof fn words_at_break(line: Str, at: Int) {
  require 0 <= at < line.size and line[at].is_space()
  claim line.bytes.word_list()
    == line.bytes[..at].word_list() + line[at..].trim_start().bytes.word_list()

  words_at_space(line, at)
  words_after_spaces(line.bytes[at..], line.bytes[at..].word_start(0))
}

proof fn words_of_lines(lines: [[u8]]) {
  claim lines.join("\n").word_list() == words_in(lines)

  if lines.size > 1 {
    above = lines[..lines.size - 1]
    words_of_lines(above)
    words_at_space(lines.join("\n"), above.join("\n").size)
    words_after_spaces("\n" + lines[lines.size - 1], 1)
  }
}
