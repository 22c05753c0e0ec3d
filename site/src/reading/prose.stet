// Small judgments about sentences, which several stages share.
import unicode

const closers = ascii_set(" \t)\"'*_")
const abbreviations: List<Text> = ["e.g.", "i.e.", "vs.", "cf.", "Mr.", "Dr."]

pub fn ends_sentence(text: Str) -> Bool {
  bare = text.trim_end_chars(closers).trim_suffix("”")
  if abbreviations.any(abbreviation => bare.ends_with(abbreviation)) { return false }
  [".", "?", "!", "。", "？", "！"].any(stop => bare.ends_with(stop))
}

pub fn starts_capitalized(text: Str) -> Bool {
  var rest = text.trim_start()
  rest.next_char() is some(first) and unicode.is_upper(first)
}

pub fn is_quote_signs(word: Str) -> Bool {
  not word.is_empty() and word.bytes.all(byte => byte == '>')
}
