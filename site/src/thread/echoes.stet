// Finds passages that were quoted again out of their place: further down the same quotation, or in
// a later message's layer.
import ./groups { Groups }
import ./layers { Corpus, Fragment }
import ./overlaps { stock_phrase_size }
import ./remarks { Remarks }
import ./tokens { Tokens, find_run, shingle, shingle_size }
import ./versions

// Anything shorter could be a coincidence. What's under a colon is likely to be from elsewhere, so
// it only has to be more than a stock phrase.
fn min_echo_size(fragment: Fragment) -> Int {
  if fragment.has_doubt(:colon) { stock_phrase_size + 1 } else { 8 }
}

// Maps each fragment that's an echo to the token where its source starts. Following the sources
// from one echo to the next always comes to an end.
pub fn find(corpus: Corpus, tokens: Tokens, groups: Groups, remarks: Remarks) -> Map<Int, Int> {
  claim every fragment, place in result { is_echo_of(corpus, tokens, fragment, place) }

  places = index_openings(corpus, tokens)
  var echoes = Map<Int, Int>(), compared = Map<(Int, Int), Bool>()
  for at, fragment in corpus.fragments {
    ids = tokens.of_fragment(corpus, at)
    if ids.size < min_echo_size(fragment) or corpus.layers[fragment.layer].is_original() {
      continue
    }

    if is_said_back(corpus, tokens, at) { continue }
    if groups.of(fragment.layer).original is some(original)
        and tokens.is_within(corpus, at, original) {
      continue
    }

    for place in places.get(shingle(ids, 0)) else [] {
      source = corpus.fragment_of_word[tokens.word_of[place]]
      opens_source = place == tokens.starts[corpus.fragments[source].start]
      is_echo = source != at
        and tokens.ids[place..tokens.starts[corpus.fragments[source].end]].starts_with(ids)
        and could_be_source(corpus, tokens, groups, at, source)
        and not (opens_source and remarks.are_separate(at, source))
        and not (opens_source and is_own_remark(corpus, tokens, groups, at, source))
        and not changes_code(corpus, tokens, fragment, place)
        and not is_other_version(corpus, tokens, groups, at, source, edit compared)
        and not leads_to(corpus, tokens, echoes, source, at)
      if is_echo {
        echoes[at] = place
        break
      }
    }
  }

  echoes
}

pub spec fn is_echo_of(corpus: Corpus, tokens: Tokens, fragment: Int, place: Int) -> Bool {
  corpus.fragments.get(fragment) is some(echo)
    and tokens.starts.get(echo.start) is some(start)
    and tokens.starts.get(echo.end) is some(end)
    and tokens.recur(start, end - start, place)
}

// Lists where the opening of each fragment occurs, with the better witnesses first.
fn index_openings(corpus: Corpus, tokens: Tokens) -> Map<Int, List<Int>> {
  var places = Map<Int, List<Int>>()
  for at in 0..corpus.fragments.size {
    ids = tokens.of_fragment(corpus, at)
    if ids.size >= min_echo_size(corpus.fragments[at]) { places[shingle(ids, 0)] = [] }
  }

  for layer in tokens.layers_by_authority(corpus) {
    for fragment in corpus.layers[layer].fragments {
      (start, end) = (corpus.fragments[fragment].start, corpus.fragments[fragment].end)
      for at in tokens.starts[start]..=tokens.starts[end] - shingle_size {
        if edit places.get(shingle(tokens.ids, at)) is some(found) { found.push(at) }
      }
    }
  }

  places
}

// Nobody quotes a passage again directly under itself, so such words are an answer.
fn is_said_back(corpus: Corpus, tokens: Tokens, fragment: Int) -> Bool {
  above = corpus.answered_by(fragment) else return false
  find_run(tokens.of_fragment(corpus, above), tokens.of_fragment(corpus, fragment)) is not none
}

// Tokens leave out spacing and signs, which may be just what a reviewer typed a line again to mend.
fn changes_code(corpus: Corpus, tokens: Tokens, echo: Fragment, place: Int) -> Bool {
  for word in echo.start..echo.end {
    ids = tokens.of_words(word, word + 1)
    if not corpus.words[word].is_code or ids.is_empty() { continue }
    theirs = tokens.word_of[place + tokens.starts[word] - tokens.starts[echo.start]]
    is_same_line = corpus.words[theirs].is_code and tokens.of_words(theirs, theirs + 1) == ids
    if is_same_line and corpus.words[theirs].text.trim_end() != corpus.words[word].text.trim_end() {
      return true
    }
  }

  false
}

// Someone's next version of a patch may quote the first, and has most of the same lines.
// `compared` remembers the answer for each pair of groups.
fn is_other_version(
  corpus: Corpus,
  tokens: Tokens,
  groups: Groups,
  echo: Int,
  source: Int,
  edit compared: Map<(Int, Int), Bool>,
) -> Bool {
  pair =
    (groups.group_of[corpus.fragments[echo].layer], groups.group_of[corpus.fragments[source].layer])
  if compared.get(pair) is some(known) { return known }
  (ours, theirs) = (groups.all[pair.0], groups.all[pair.1])
  is_other = ours.shares_person(theirs)
    and ours.has_other_time(theirs)
    and versions.has_changed_line(corpus, tokens, ours, theirs)
  compared[pair] = is_other
  is_other
}

fn could_be_source(corpus: Corpus, tokens: Tokens, groups: Groups, echo: Int, source: Int) -> Bool {
  (layer, source_layer) = (corpus.fragments[echo].layer, corpus.fragments[source].layer)
  is_fuller = (tokens.of_fragment(corpus, source).size, echo)
    > (tokens.of_fragment(corpus, echo).size, source)
  if layer == source_layer { return is_fuller }
  if groups.group_of[layer] == groups.group_of[source_layer] { return false }

  // Words can only be quoted from an earlier message.
  if groups.is_quoted_by(corpus, layer, source_layer) { return false }
  if groups.is_quoted_by(corpus, source_layer, layer) { return true }

  // A name that's in doubt gives way to someone else's that isn't.
  if corpus.fragments[echo].has_doubt(:colon)
      and not corpus.fragments[source].is_doubtful()
      and not groups.of(layer).shares_person(groups.of(source_layer))
      and corpus.layers[source_layer].credit is some(credit)
      and not credit.is_guess {
    return true
  }

  // Between unrelated messages, a name that's attached to the words is believed.
  is_unclaimed = groups.of(layer).original is not none or groups.of(layer).credits.is_empty()
  is_unclaimed
    and (is_fuller
      or not groups.of(source_layer).credits.is_empty()
      or corpus.layers[source_layer].is_original())
}

// Two people can answer two passages in the same words, and the attributions then show it.
fn is_own_remark(corpus: Corpus, tokens: Tokens, groups: Groups, echo: Int, source: Int) -> Bool {
  (layer, source_layer) = (corpus.fragments[echo].layer, corpus.fragments[source].layer)
  groups.of(layer).contradicts(groups.of(source_layer))
    and tokens.ending_above(corpus, echo) is some(ours)
    and tokens.ending_above(corpus, source) is some(theirs)
    and ours != theirs
}

fn leads_to(corpus: Corpus, tokens: Tokens, echoes: Map<Int, Int>, from: Int, goal: Int) -> Bool {
  var fragment = from
  while fragment != goal {
    place = echoes.get(fragment) else return false
    fragment = corpus.fragment_of_word[tokens.word_of[place]]
  }

  true
}
