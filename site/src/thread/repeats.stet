// The last stage, which traces every repeated word back to the one copy of it that will be shown.
import ../reading/prose { is_quote_signs }
import ./echoes
import ./groups { Groups }
import ./layers { Corpus, Fragment }
import ./remarks { Remarks }
import ./runs { Known }
import ./tokens { Tokens }

pub data Repeats {
  // For each word, this is the copy of it that's shown, which may be the word itself.
  origins: List<Int>,
  // A line of code may be shown as several words of prose. `origins` then has the last of those,
  // and this has the first.
  first_origins: List<Int>,
  // For each word that's a repeat, this is the token that its last token was matched with.
  matches: List<Int>,
  // Words that are quoted as part of a message, though a better copy shows that they weren't in it.
  strays: Set<Int>,
}

pub fn Repeats.is_shown(self, word: Int) -> Bool { @origins[word] == word }

pub spec fn Repeats.times_shown(self, word: Int) -> Int { Int(@origins.get(word) == word) }

// Lists the words that are shown from each of these layers in turn.
pub fn Repeats.shown_words(self, corpus: Corpus, layers: [Int]) -> List<Int> {
  claim if is_permutation(layers, range_list(0, corpus.layers.size)) {
    corpus.is_in_order(result) and every word: Int { result.count_of(word) == @times_shown(word) }
  }

  by_layer = @shown_by_layer(corpus)
  spec is_whole = is_permutation(layers, range_list(0, corpus.layers.size))
  var shown = List<Int>()
  for at, layer in layers {
    invariant every word: Int {
      shown.count_of(word)
        == if @times_shown(word) == 1 {
          layers[..at].count_of(corpus.copy_of(word) else -1)
        } else {
          0
        }
    }

    prove if is_whole { not layers[..at].has(layer) }
    shown.extend(by_layer[layer])
  }

  prove if is_whole {
    every layer in 0..corpus.layers.size { layers.count_of(layer) == 1 }
  } by {
    prove every layer in 0..corpus.layers.size { layers.count_of(layer) == 1 } by {
      once_in_range(corpus.layers.size, layer)
    }
  }

  shown
}

fn Repeats.shown_by_layer(self, corpus: Corpus) -> List<List<Int>> {
  claim result.size == corpus.layers.size
  claim every word in 0..@origins.size {
    @origins[word] != word or (corpus.copy_of(word) is some(own) and 0 <= own < result.size)
  }

  claim every layer, words in result {
    corpus.is_in_order(words)
      and (every word in words { corpus.copy_of(word) == layer })
      and every word: Int {
        words.count_of(word) == Int(@times_shown(word) == 1 and corpus.copy_of(word) == layer)
      }
  }

  var by_layer = List.filled(corpus.layers.size, List<Int>())
  for at in 0..@origins.size {
    invariant every layer, words in by_layer {
      corpus.is_in_order(words)
        and (every word in words { word < at and corpus.copy_of(word) == layer })
        and every word: Int {
          words.count_of(word)
            == Int(word < at and @times_shown(word) == 1 and corpus.copy_of(word) == layer)
        }
    }

    if @is_shown(at) { by_layer[corpus.layer_of_word(at)].push(at) }
  }

  by_layer
}

pub fn find(corpus: Corpus, tokens: Tokens, groups: Groups) -> Repeats {
  proved require tokens.spell(corpus.words)

  // A folded word is matched with a run of equal tokens, and each of them is shown in the end.
  claim result.has_true_matches(tokens)
  claim result.shows_every_token(tokens)

  words = List.filled_by(corpus.words.size, at => Int(at))
  var repeats = Repeats {
    origins: words,
    first_origins: words,
    matches: List.filled(words.size, 0),
    strays: Set(),
  }

  remarks = remarks.find(corpus, tokens)
  echoes = echoes.find(corpus, tokens, groups, remarks)
  for _, layers in tokens.layers_by_authority(corpus).group_by(layer => groups.group_of[layer]) {
    repeats.trace_copies(corpus, tokens, remarks, layers, echoes)
  }

  for fragment, place in echoes {
    repeats.trace_echo(tokens, corpus.fragments[fragment], place)
  }

  repeats.skip_to_origins(tokens)
  repeats
}

pub spec fn Repeats.has_true_matches(self, tokens: Tokens) -> Bool {
  @origins.size == tokens.starts.size - 1
    and @matches.size == @origins.size
    and every word, origin in @origins { origin == word or tokens.is_match(word, @matches[word]) }
}

pub spec fn Repeats.shows_every_token(self, tokens: Tokens) -> Bool {
  every token in 0..tokens.ids.size {
    any shown in 0..tokens.ids.size { @shows(tokens, token, shown) }
  }
}

// Whether the token `shown` is the same as `token`, and is in a word that's shown.
pub spec fn Repeats.shows(self, tokens: Tokens, token: Int, shown: Int) -> Bool {
  tokens.word_of.get(shown) is some(word)
    and @origins.get(word) == word
    and tokens.ids.get(token) == tokens.ids[shown]
}

// `layers` are the copies of one message, with the best first.
fn Repeats.trace_copies(
  edit self,
  corpus: Corpus,
  tokens: Tokens,
  remarks: Remarks,
  layers: [Int],
  echoes: Map<Int, Int>,
) {
  proved require @has_true_matches(tokens)
  claim @has_true_matches(tokens)

  is_complete = corpus.layers[layers[0]].is_original()
  var known = Known(corpus, tokens, remarks, is_complete)
  for layer in layers {
    fragments = corpus.layers[layer].fragments
      .filter(at => not echoes.has(at))
      .map(at => corpus.fragments[at])
    if layer != layers[0] {
      for fragment in fragments {
        @trace_fragment(corpus, tokens, fragment, known.find_repeats(fragment))
        @find_strays(corpus, fragment, is_complete)
      }
    }

    known.add_copy(fragments.filter(fragment => @has_shown_words(fragment)))
  }
}

fn Repeats.has_shown_words(self, fragment: Fragment) -> Bool {
  for word in fragment.start..fragment.end {
    if @is_shown(word) { return true }
  }

  false
}

// A word with no tokens, such as "[...]", goes the way of the words that follow it.
fn Repeats.trace_fragment(
  edit self,
  corpus: Corpus,
  tokens: Tokens,
  fragment: Fragment,
  matches: [Int?],
) {
  proved require every i, found in matches {
    if found is some(last) { tokens.is_match(fragment.start + i, last) }
  }

  proved require @has_true_matches(tokens)
  claim @has_true_matches(tokens)

  for i in reverse 0..matches.size {
    word = fragment.start + i
    if matches[i] is some(token) {
      ends_repeat = word + 1 < fragment.end and @is_shown(word + 1)
      is_compared = not tokens.of_words(word, word + 1).is_empty()
      if is_compared or not (ends_repeat and is_new_sign(corpus, word, tokens.word_of[token] + 1)) {
        @set_match(tokens, word, token)
      }
    } else if tokens.of_words(word, word + 1).is_empty()
        and word + 1 < fragment.end
        and not @is_shown(word + 1) {
      token = @first_match(tokens, word + 1)
      if not (i > 0 and is_new_sign(corpus, word, tokens.word_of[token] - 1)) {
        @set_match(tokens, word, token)
      }
    }
  }
}

// A `>` between new words and a repeat is its writer's, as in "size > limit". It's a repeat only if
// the other copy has it too, as the word `theirs`.
fn is_new_sign(corpus: Corpus, word: Int, theirs: Int) -> Bool {
  text = corpus.words[word].text
  is_quote_signs(text) and corpus.words.get(theirs)?.text != text
}

fn Repeats.set_match(edit self, tokens: Tokens, word: Int, token: Int) {
  proved require if 0 <= word < @origins.size { tokens.is_match(word, token) }
  proved require @has_true_matches(tokens)
  claim @has_true_matches(tokens)

  @matches[word] = token
  @origins[word] = tokens.word_of[token]
}

fn Repeats.first_match(self, tokens: Tokens, word: Int) -> Int {
  @matches[word] - max(tokens.of_words(word, word + 1).size - 1, 0)
}

fn Repeats.find_strays(edit self, corpus: Corpus, fragment: Fragment, is_complete: Bool) {
  var start = fragment.start
  while start < fragment.end {
    var end = start + 1
    if @is_shown(start) {
      while end < fragment.end and @is_shown(end) and runs_on(corpus, end) { end += 1 }
      if is_complete or @is_rewording(corpus, start, end) {
        for word in start..end { @strays.add(word) }
      }
    }

    start = end
  }
}

// New words can extend a sentence that a better copy cut short, but can't go into the middle of it.
fn Repeats.is_rewording(self, corpus: Corpus, start: Int, end: Int) -> Bool {
  (runs_on(corpus, start) and runs_on(corpus, @origins[start - 1] + 1))
    or (runs_on(corpus, end) and runs_on(corpus, @origins[end]))
}

// Whether this word continues the line of thought of the word before it.
fn runs_on(corpus: Corpus, word: Int) -> Bool { corpus.words.get(word)?.opening is some(:space) }

fn Repeats.trace_echo(edit self, tokens: Tokens, fragment: Fragment, place: Int) {
  proved require tokens.starts.get(fragment.start) is some(start)
    and tokens.starts.get(fragment.end) is some(end)
    and tokens.recur(start, end - start, place)
  proved require @has_true_matches(tokens)
  claim @has_true_matches(tokens)

  for word in fragment.start..fragment.end {
    offset = max(tokens.starts[word + 1] - 1 - tokens.starts[fragment.start], 0)
    @set_match(tokens, word, place + offset)
  }
}

// A word may have been matched with one that's itself a repeat.
fn Repeats.skip_to_origins(edit self, tokens: Tokens) {
  proved require @has_true_matches(tokens)
  claim @has_true_matches(tokens) and @shows_every_token(tokens)

  shown = List.filled_by(tokens.ids.size, token => @shown_token(tokens, token))
  for word in 0..@origins.size {
    if @is_shown(word) { continue }
    @origins[word] = tokens.word_of[shown[@matches[word]]]
    @first_origins[word] = tokens.word_of[shown[@first_match(tokens, word)]]
  }
}

fn Repeats.shown_token(self, tokens: Tokens, start: Int) -> Int {
  claim if @has_true_matches(tokens) { @shows(tokens, start, result) }

  var token = start
  loop {
    invariant if @has_true_matches(tokens) { tokens.ids.get(token) == tokens.ids.get(start) }

    word = tokens.word_of[token]
    if @is_shown(word) { return token }
    token += @first_match(tokens, word) - tokens.starts[word]
  }
}

proof fn once_in_range(end: Int, item: Int) {
  claim range_list(0, end).count_of(item) == Int(0 <= item < end)

  if end > 0 { once_in_range(end - 1, item) }
}
