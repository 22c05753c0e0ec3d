// A quoter leaves a mark such as "[...]" where she has cut something out. There are three tests for
// one, which differ because a mistake costs something different in each.

const mark_words: List<Text> = ["[...]", "[..]", "[…]", "(...)", "...", "…", "[snip]", "<snip>"]

// Such a word isn't compared between copies, even inside a sentence, so only exact spellings count.
pub fn is_cut_word(word: Str) -> Bool { mark_words.has(word) }

// Dots with no square bracket could be part of what someone is saying.
pub type CutLine = certain | only_dots

// Such a line is left out, so it has to be just a mark, but it can be decorated in many ways.
pub fn CutLine.read(line: Str) -> CutLine? {
  text = line.trim()
  inside = text.trim_chars(ascii_set("[]<>()-* ")).lower_ascii()
  if inside is "snip" | "snipped" | "trimmed" | "cut" and text.size > inside.size {
    return :certain
  }

  if inside is not "..." | ".." | "…" { return none }
  if text.starts_with("[") { :certain } else { :only_dots }
}

// A hunk only goes on past such a line, which is still shown. So anything that opens as a mark does
// is enough, as "[20 more lines]" is.
pub fn opens_like_cut(line: Str) -> Bool {
  ["[", "<", "(", "..", "…"].any(start => line.starts_with(start))
}
