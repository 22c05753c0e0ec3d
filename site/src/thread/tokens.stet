// The corpus as a row of numbers, in which the same text looks the same however it was wrapped,
// indented or classified.
import unicode
import ../reading/prose { is_quote_signs }
import ./layers { Corpus }

// Runs of this many tokens are indexed.
pub const shingle_size = 4

pub data Tokens {
  ids: List<Int>,
  // Each word's first token. One more entry gives the end of the last word.
  starts: List<Int>,
  word_of: List<Int>,
}

// Quoters add and lose these, so they aren't compared.
const elisions: List<Text> = ["[...]", "[..]", "[…]", "(...)", "...", "…", "[snip]", "<snip>"]

pub fn Tokens.new(corpus: Corpus) -> Tokens {
  var tokens = Tokens { ids: [], starts: [0], word_of: [] }
  var known = Map<Text, Int>()
  for at, word in corpus.words {
    for part in unicode.words(word.text) {
      if is_quote_signs(part) or elisions.has(part) { continue }
      next_id = known.size
      tokens.ids.push(known.get_or_insert(straighten(part), next_id))
      tokens.word_of.push(at)
    }

    tokens.starts.push(tokens.ids.size)
  }

  tokens
}

// Some programs curl the quotation marks in what they quote.
fn straighten(text: Str) -> Text {
  if text.bytes.all(byte => byte < 0x80) { return text }
  text.replace("’", "'").replace("‘", "'").replace("“", "\"").replace("”", "\"")
}

pub fn Tokens.of_words(self, start: Int, end: Int) -> [Int] { @ids[@starts[start]..@starts[end]] }

pub fn Tokens.of_fragment(self, corpus: Corpus, fragment: Int) -> [Int] {
  @of_words(corpus.fragments[fragment].start, corpus.fragments[fragment].end)
}

pub fn Tokens.layer_size(self, corpus: Corpus, layer: Int) -> Int {
  corpus.layers[layer].fragments.sum(fragment => @of_fragment(corpus, fragment).size)
}

pub fn Tokens.paragraphs(self, corpus: Corpus, layer: Int) -> List<List<Int>> {
  corpus.paragraphs(layer).map(((start, end)) => @of_words(start, end).list())
}

// Whether all of a fragment is somewhere in a layer, word for word.
pub fn Tokens.is_within(self, corpus: Corpus, fragment: Int, layer: Int) -> Bool {
  part = @of_fragment(corpus, fragment)
  corpus.layers[layer].fragments.any(
    other => find_run(@of_fragment(corpus, other), part) is not none
  )
}

pub fn find_run(whole: [Int], part: [Int]) -> Int? {
  for at in 0..=whole.size - part.size {
    if whole[at..].starts_with(part) { return at }
  }

  none
}

// Different shingles seldom get the same number, and one that does only suggests a match.
pub fn shingle(ids: [Int], at: Int) -> Int {
  var hash = 0
  for id in ids[at..at + shingle_size] { hash = (hash * 1_000_003 + id) % 1_073_741_789 }
  hash
}

// The originals come first and then the fuller copies, since those are the better witnesses. Of two
// that are as full, one that wasn't rewrapped has its lines of code whole.
pub fn Tokens.layers_by_authority(self, corpus: Corpus) -> List<Int> {
  sizes = List.filled_by(corpus.layers.size, layer => @layer_size(corpus, layer))
  List.filled_by(sizes.size, layer => Int(layer)).sorted_by(layer => {
    (not corpus.layers[layer].is_original(), -sizes[layer], corpus.layers[layer].is_rewrapped)
  })
}
