// The corpus as a row of numbers, in which the same text looks the same however it was wrapped,
// indented or classified.
import unicode
import ../reading/cut_marks { is_cut_word }
import ../reading/prose { is_quote_signs }
import ./layers { Corpus }
import ./word { Word }

// Runs of this many tokens are indexed.
pub const shingle_size = 4

pub type Tokens {
  pub readonly ids: List<Int>,
  // Each word's first token. One more entry gives the end of the last word.
  pub readonly starts: List<Int>,
  pub readonly word_of: List<Int>,
  // The text that each id stands for.
  pub readonly spellings: ProofOnly<List<Text>>,
}
  claim is_row(@starts, @word_of) and @word_of.size == @ids.size

// The words' tokens follow one another, and each token knows its word.
spec fn is_row(starts: [Int], word_of: [Int]) -> Bool {
  starts.size > 0
    and starts[0] == 0
    and starts[starts.size - 1] == word_of.size
    and (every later in 0..starts.size {
      every earlier in 0..later { starts[earlier] <= starts[later] }
    })
    and every token, word in word_of {
      0 <= word < starts.size - 1 and starts[word] <= token < starts[word + 1]
    }
}

pub fn Tokens.new(corpus: Corpus) -> Tokens {
  // So two tokens have the same id only if they're spelled alike.
  claim result.spell(corpus.words)

  var ids = List<Int>(), starts: List<Int> = [0], word_of = List<Int>(), known = Map<Text, Int>()
  spec var spellings = List<Text>()
  operators = find_operators(corpus.words)
  for at, word in corpus.words {
    invariant starts.size == at + 1 and is_row(starts, word_of) and word_of.size == ids.size
    invariant spellings.size == known.size and every text, id in known { spellings.get(id) == text }

    // Each word so far is spelled by its tokens.
    invariant every each in 0..at {
      is_spelled(corpus.words[each], ids, starts[each], starts[each + 1], spellings)
    }

    parts = parts_of(word.text, word.is_code or operators.has(at))
    for i, part in parts {
      invariant spellings.size == known.size
        and every text, id in known { spellings.get(id) == text }
      invariant every each in 0..at {
        is_spelled(corpus.words[each], ids, starts[each], starts[each + 1], spellings)
      }

      invariant every k in 0..i { spellings.get(ids[starts[at] + k]) == parts[k] }

      next_id = known.size
      spec spellings = if known.has(part) { spellings } else { spellings + [part] }
      ids.push(known.get_or_insert(part, next_id))
    }

    word_of.grow_by(parts.size, at)
    starts.push(ids.size)
  }

  Tokens { ids, starts, word_of, spellings: proof_only(spellings) }
}

pub spec fn Tokens.spell(self, words: [Word]) -> Bool {
  @starts.size == words.size + 1 and every at, word in words {
    is_spelled(word, @ids, @starts[at], @starts[at + 1], @spellings)
  }
}

// A word of prose may be spelled as if it were code.
spec fn is_spelled(word: Word, ids: [Int], start: Int, end: Int, spellings: [Text]) -> Bool {
  are_spelled(parts_of(word.text, word.is_code), ids, start, end, spellings)
    or are_spelled(parts_of(word.text, true), ids, start, end, spellings)
}

spec fn are_spelled(parts: [Text], ids: [Int], start: Int, end: Int, spellings: [Text]) -> Bool {
  0 <= start <= end <= ids.size
    and end - start == parts.size
    and every at, part in parts { spellings.get(ids[start + at]) == part }
}

// A line can be code in one copy and prose in another, as when its fence was cut. This finds the
// signs in prose that some line of code has between the same two words, so that they count in both.
fn find_operators(words: [Word]) -> Set<Int> {
  var in_code = Set<Text>(), found = Set<Int>()
  for word in words {
    if not word.is_code or not word.text.has('>') { continue }
    parts = unicode.words(word.text)
    for at in 1..parts.size - 1 {
      if is_quote_signs(parts[at]) { in_code.add("{parts[at - 1]} {parts[at]} {parts[at + 1]}") }
    }
  }

  for at in 1..words.size - 1 {
    if is_quote_signs(words[at].text)
        and in_code.has("{words[at - 1].text} {words[at].text} {words[at + 1].text}") {
      found.add(at)
    }
  }

  found
}

// What counts when two words are compared. That's all but their spacing, the curl of their
// quotation marks, and marks such as "[...]" that stand by themselves, as a `>` in prose does.
pub fn parts_of(text: Str, is_code: Bool) -> List<Text> {
  claim every part in unicode.words(text) { is_mark(part, is_code) or result.has(straighten(part)) }
  claim every kept in result {
    any part in unicode.words(text) { kept == straighten(part) }
  }

  unicode.words(text).filter(part => not is_mark(part, is_code)).map(part => straighten(part))
}

// Quoters add and lose these, so they aren't compared.
fn is_mark(part: Str, is_code: Bool) -> Bool {
  claim if result {
    (not is_code and every byte in part.bytes { byte == '>' })
      or part is "[...]" | "[..]" | "[…]" | "(...)" | "..." | "…" | "[snip]" | "<snip>"
  }

  (not is_code and is_quote_signs(part)) or is_cut_word(part)
}

// Some programs curl the quotation marks in what they quote.
fn straighten(text: Str) -> Text {
  claim if text.bytes.all(byte => byte < 0x80) { result == text }

  if text.bytes.all(byte => byte < 0x80) { return text }
  text.replace("’", "'").replace("‘", "'").replace("“", "\"").replace("”", "\"")
}

// Whether the `size` tokens from `start` are there again from `target`.
pub spec fn Tokens.recur(self, start: Int, size: Int, target: Int) -> Bool {
  every token in start..start + size { @ids.get(token) == @ids.get(token + target - start) }
}

// Whether all of a word's tokens are there again, one after another, ending with the token `last`.
pub spec fn Tokens.is_match(self, word: Int, last: Int) -> Bool {
  0 <= word < @starts.size - 1 and every token in @starts[word]..@starts[word + 1] {
    @ids.get(token) == @ids.get(token + last + 1 - @starts[word + 1])
  }
}

pub fn Tokens.of_words(self, start: Int, end: Int) -> [Int] { @ids[@starts[start]..@starts[end]] }

pub fn Tokens.of_fragment(self, corpus: Corpus, fragment: Int) -> [Int] {
  @of_words(corpus.fragments[fragment].start, corpus.fragments[fragment].end)
}

pub fn Tokens.layer_size(self, corpus: Corpus, layer: Int) -> Int {
  corpus.layers[layer].fragments.sum(fragment => @of_fragment(corpus, fragment).size)
}

pub fn Tokens.paragraphs(self, corpus: Corpus, layer: Int) -> List<List<Int>> {
  corpus.paragraphs(layer).map(((start, end)) => @of_words(start, end).list())
}

// Whether all of a fragment is somewhere in a layer, word for word.
pub fn Tokens.is_within(self, corpus: Corpus, fragment: Int, layer: Int) -> Bool {
  @has_run(corpus, layer, @of_fragment(corpus, fragment))
}

// Whether each paragraph of a fragment is somewhere in a layer. A quoter may have cut between them.
pub fn Tokens.has_paragraphs_of(self, corpus: Corpus, layer: Int, fragment: Int) -> Bool {
  corpus.paragraphs_of(fragment)
    .all(((start, end)) => @has_run(corpus, layer, @of_words(start, end)))
}

fn Tokens.has_run(self, corpus: Corpus, layer: Int, part: [Int]) -> Bool {
  corpus.layers[layer].fragments.any(
    other => find_run(@of_fragment(corpus, other), part) is not none
  )
}

// Returns the last few tokens of the passage that a fragment is directly under, if there is one.
pub fn Tokens.ending_above(self, corpus: Corpus, fragment: Int) -> List<Int>? {
  @of_fragment(corpus, try corpus.answered_by(fragment)).last_items(shingle_size).list()
}

pub fn find_run(whole: [Int], part: [Int]) -> Int? {
  for at in 0..=whole.size - part.size {
    if whole[at..].starts_with(part) { return at }
  }

  none
}

// Different shingles seldom get the same number, and one that does only suggests a match.
pub fn shingle(ids: [Int], at: Int) -> Int {
  var hash = 0
  for id in ids[at..at + shingle_size] { hash = (hash * 1_000_003 + id) % 1_073_741_789 }
  hash
}

// The originals come first and then the fuller copies, since those are the better witnesses. Of two
// that are as full, one that wasn't rewrapped has its lines of code whole.
pub fn Tokens.layers_by_authority(self, corpus: Corpus) -> List<Int> {
  claim is_permutation(result, range_list(0, corpus.layers.size))

  sizes = List.filled_by(corpus.layers.size, layer => @layer_size(corpus, layer))
  List.filled_by(sizes.size, layer => Int(layer)).sorted_by(layer => {
    (not corpus.layers[layer].is_original(), -sizes[layer], corpus.layers[layer].is_rewrapped)
  })
}
