// A writer who has quoted two people may go back to the first without saying so. This gives each
// paragraph of such a quotation to the one whom another copy shows to have written it.
import ./layers { Corpus, Fragment, Layer }
import ./overlaps { Overlap }
import ./passages { starts_sentence }
import ./relays { is_relayed_by_name }
import ./tokens { Tokens, shingle, shingle_size }

// The layer `witness` has `shared` tokens of a paragraph, and is by the same person as `rival`,
// which is one of the layers that the paragraph could be part of.
data Finding { witness: Int, rival: Int, shared: Int }

type Search {
  corpus: read Corpus,
  tokens: read Tokens,
  // The layers that have each shingle of the doubtful quotations, in words that aren't in doubt.
  shingles: Map<Int, List<Int>> = Map(),
  // The same for whole sentences that are too short for a shingle.
  sentences: Map<List<Int>, Set<Int>> = Map(),
  // This remembers `find_rival` for each pair of layers.
  rivals: Map<(Int, Int), Int?> = Map(),
}

pub fn settle(edit corpus: Corpus, tokens: Tokens) {
  claim identical(corpus.words, old corpus.words)

  findings = find(corpus, tokens)
  if findings.size == 0 { return }

  var homes = Map<(Int, Int), Int>(), moves = Map<Int, Int>()
  for word, finding in findings {
    pair = (finding.rival, finding.witness)
    if not homes.has(pair) { homes[pair] = make_home(edit corpus, finding) }
    moves[word] = homes[pair]
  }

  corpus.move_paragraphs(moves)
}

// Has a finding for the first word of each paragraph that's settled.
fn find(corpus: Corpus, tokens: Tokens) -> Map<Int, Finding> {
  var findings = Map<Int, Finding>()
  if not corpus.fragments.any(fragment => fragment.has_doubt(:rivals)) { return findings }
  var search = Search(corpus, tokens)
  for at, fragment in corpus.fragments {
    if not fragment.has_doubt(:rivals) { continue }
    var found = Map<Int, List<Finding>>(), totals = Map<Int, Int>()
    for (start, end) in corpus.paragraphs_of(at) {
      found[start] = search.findings(fragment, tokens.of_words(start, end))
      for each in found[start] { totals.get_or_insert(each.witness, 0) += each.shared }
    }

    // Where both people have a paragraph, the rest of the quotation decides, and then the name that
    // it stands under.
    for start, all in found {
      best = all.max_by(each => {
        (each.shared, totals[each.witness], each.rival, corpus.layers[each.witness].is_original())
      })

      findings[start] = best else continue
    }
  }

  findings
}

fn Search.new(corpus: Corpus, tokens: Tokens) -> Search {
  var search = Search { corpus, tokens }
  for at, fragment in corpus.fragments {
    if not fragment.has_doubt(:rivals) { continue }
    ids = tokens.of_fragment(corpus, at)
    for start in 0..=ids.size - shingle_size { search.shingles[shingle(ids, start)] = [] }
  }

  for number, layer in corpus.layers {
    // A quotation that names nobody shows nothing.
    if layer.credit is none and not layer.is_original() { continue }
    for at in layer.fragments {
      if not corpus.fragments[at].is_doubtful() { search.add_witness(number, at) }
    }
  }

  search
}

fn Search.add_witness(edit self, layer: Int, fragment: Int) {
  ids = @tokens.of_fragment(@corpus, fragment)
  for at in 0..=ids.size - shingle_size {
    if edit @shingles.get(shingle(ids, at)) is some(layers) and layers.last() != layer {
      layers.push(layer)
    }
  }

  (first, end) = (@corpus.fragments[fragment].start, @corpus.fragments[fragment].end)
  var start = first
  for word in first + 1..=end {
    if word < end and not starts_sentence(@corpus.words, word) { continue }
    sentence = @tokens.of_words(start, word)
    if 0 < sentence.size < shingle_size {
      @sentences.get_or_insert(sentence.list(), Set()).add(layer)
    }

    start = word
  }
}

// `ids` are one of the fragment's paragraphs.
fn Search.findings(edit self, fragment: Fragment, ids: [Int]) -> List<Finding> {
  layer = fragment.layer
  var counts = Map<Int, Int>()
  overlaps.add_shared(edit counts, ids, @shingles)
  if @sentences.get(ids.list()) is some(witnesses) {
    for witness in witnesses { counts[witness] = ids.size }
  }

  var found = List<Finding>()
  for witness, shared in counts {
    overlap = Overlap { copy_layer: layer, source: witness, shared, size: ids.size }
    if not @is_telling(overlap) or is_relayed_by_name(@corpus, witness, fragment) { continue }
    if not @rivals.has((layer, witness)) { @rivals[(layer, witness)] = @find_rival(layer, witness) }
    found.push(Finding { witness, rival: @rivals[(layer, witness)] else continue, shared })
  }

  found
}

// One of the two is all in the other, or they have as much in common as two copies usually do.
fn Search.is_telling(self, overlap: Overlap) -> Bool {
  overlap.shared == overlap.size
    or overlap.is_suggestive(@corpus)
    or (not @corpus.layers[overlap.source].is_original()
      and overlap.shared == @tokens.layer_size(@corpus, overlap.source))
}

// Returns `layer`, or an earlier one at its depth, that's by the same person as `witness`. If a
// name is missing, the witness has to have the words that the other opens with.
fn Search.find_rival(self, layer: Int, witness: Int) -> Int? {
  own = @corpus.layers[layer]
  for at in reverse 0..=layer {
    rival = @corpus.layers[at]
    if rival.email != own.email { break }
    if rival.depth != own.depth or rival.is_cited { continue }
    if rival.credit is some(ours) and @corpus.layers[witness].credit is some(theirs) {
      if ours.person.could_be(theirs.person) { return at }
    } else if rival.fragments.first() is some(first)
        and not @corpus.fragments[first].is_doubtful()
        and @tokens.has_paragraphs_of(@corpus, witness, first) {
      return at
    }
  }

  none
}

// Returns the layer that a paragraph goes to. It's the rival if the witness is a trimmed copy of
// the same message, since then only the rival shows the paragraph's place. Otherwise it's a new
// one, as the words may be from another of that person's emails.
fn make_home(edit corpus: Corpus, finding: Finding) -> Int {
  claim identical(corpus.words, old corpus.words)

  (rival, witness) = (copy corpus.layers[finding.rival], copy corpus.layers[finding.witness])
  is_other_time = rival.credit?.stamp is some(ours)
    and witness.credit?.stamp is some(theirs)
    and ours.agrees_with(theirs) == false
  var home = finding.rival
  if witness.is_original() or witness.email == rival.email or is_other_time {
    home = corpus.layers.size
    corpus.layers.push(Layer { ..rival, credit: witness.credit else rival.credit, fragments: [] })
  }

  corpus.copies.push((home, finding.witness))
  home
}
