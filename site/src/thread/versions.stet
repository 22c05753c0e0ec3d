// Tells two versions of a patch from two copies of one.
import unicode
import ../reading/cut_marks { is_cut_word }
import ./groups { Group }
import ./layers { Corpus }
import ./tokens { Tokens, find_run }
import ./word { Word }

// Where a line of code stands: on one side of a line with this text.
type Side = under(Text) | over(Text)

// What a line would still have in common with itself, after it had been changed.
type Likeness = letters(List<u8>) | sign(Side, u8) | parts(Side, List<Int>)

pub fn are_two(corpus: Corpus, tokens: Tokens, a: Group, b: Group) -> Bool {
  a.has_other_time(b)
    and (has_new_line(corpus, tokens, a, b)
      or has_new_line(corpus, tokens, b, a)
      or has_changed_line(corpus, tokens, a, b))
}

// A pasted email is whole. So if it doesn't have a quoted paragraph's lines of code, in their
// order, trimming can't be why.
fn has_new_line(corpus: Corpus, tokens: Tokens, quoted: Group, pasted: Group) -> Bool {
  original = pasted.original else return false
  places = code_of(corpus, pasted).group_by(word => text_of(corpus, word))
  var above = -1
  for word in code_of(corpus, quoted) {
    if corpus.words[word].opening != :line { above = -1 }

    // Mail programs strip spaces from the end of a line, but don't add them.
    text = corpus.words[word].text
    place = (places.get(text_of(corpus, word)) else []).first_where(
      theirs => theirs > above and corpus.words[theirs].text.starts_with(text)
    )
    if place is none and not is_prose_in(corpus, tokens, word, original) { return true }
    above = place else above
  }

  false
}

fn is_prose_in(corpus: Corpus, tokens: Tokens, word: Int, layer: Int) -> Bool {
  corpus.layers[layer].fragments.any(fragment => {
    start = tokens.starts[corpus.fragments[fragment].start]
    find_run(tokens.of_fragment(corpus, fragment), tokens.of_words(word, word + 1)) is some(at)
      and not corpus.words[tokens.word_of[start + at]].is_code
  })
}

// Either copy may have been trimmed, so a line differs only if the other has one in its stead.
pub fn has_changed_line(corpus: Corpus, tokens: Tokens, a: Group, b: Group) -> Bool {
  (ours, theirs) = (code_of(corpus, a), code_of(corpus, b))
  found = unmatched(corpus, tokens, ours, theirs)
  unmatched(corpus, tokens, theirs, ours).keys().any(likeness => found.has(likeness))
}

// Describes the lines of `ours` that `theirs` doesn't have, or doesn't have in the same place.
fn unmatched(corpus: Corpus, tokens: Tokens, ours: [Int], theirs: [Int]) -> Set<Likeness> {
  var texts = Set<Text>(), places = Set<(Side, Text)>(), found = Set<Likeness>()
  for at, word in theirs {
    texts.add(text_of(corpus, word))
    for side in sides(corpus, theirs, at) { places.add((side, text_of(corpus, word))) }
  }

  for at, word in ours {
    text = text_of(corpus, word)
    is_missing = not texts.has(text)
    letters = text.bytes.filter(is_alphanumeric)
    if is_missing and not letters.is_empty() { found.add(:letters(letters)) }
    for side in sides(corpus, ours, at) {
      if is_missing { found.add(:sign(side, text[0])) }

      // A line such as "}" may be elsewhere in the other copy, with the indent that it has here.
      if not places.has((side, text)) {
        found.add(:parts(side, tokens.of_words(word, word + 1).list()))
      }
    }
  }

  found
}

fn sides(corpus: Corpus, lines: [Int], at: Int) -> List<Side> {
  var found = List<Side>()
  if lines.get(at - 1) is some(above) and are_neighbors(corpus, above, lines[at]) {
    found.push(:under(text_of(corpus, above)))
  }

  if lines.get(at + 1) is some(below) and are_neighbors(corpus, lines[at], below) {
    found.push(:over(text_of(corpus, below)))
  }

  found
}

// An answer may come between two lines that were next to each other, but a cut may not.
fn are_neighbors(corpus: Corpus, above: Int, below: Int) -> Bool {
  if below == above + 1 { return corpus.words[below].opening == :line }
  corpus.layer_of_word(above) == corpus.layer_of_word(below)
    and corpus.layer_of_word(above + 1) != corpus.layer_of_word(above)
    and corpus.words[below].opening == :unknown
}

// Returns the words that are lines of code. A pasted email speaks for its whole group.
fn code_of(corpus: Corpus, group: Group) -> List<Int> {
  layers: List<Int> = if group.original is some(original) { [original] } else { group.layers }
  var found = List<Int>()
  for (start, end) in layers.flat_map(layer => corpus.paragraphs(layer)) {
    for at in start..end {
      if is_whole_line(corpus.words[at]) { found.push(at) }
    }
  }

  found
}

// A line of code with a mark such as "[...]" in it has been trimmed.
fn is_whole_line(word: Word) -> Bool {
  if not word.is_code { return false }
  parts = unicode.words(word.text)
  not parts.is_empty() and not parts.any(is_cut_word)
}

fn text_of(corpus: Corpus, word: Int) -> Text { corpus.words[word].text.trim_end() }

fn is_alphanumeric(byte: u8) -> Bool { byte is 'a'..='z' | 'A'..='Z' | '0'..='9' | 0x80..=0xff }
