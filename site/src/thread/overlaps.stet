// Finds the pairs of layers that share enough text to be copies of one message.
import ./layers { Corpus }
import ./tokens { Tokens, shingle, shingle_size }

// `copy_layer` has `shared` of its `size` tokens in common with `source`, which is a better
// witness.
pub data Overlap { copy_layer: Int, source: Int, shared: Int, size: Int }

// Copies of a message are linked through its best few, which keeps a long thread quick.
const max_witnesses = 4

// It's unlikely that two people write this many words alike.
const telling_size = 12

// As in "Looks good to me, thanks again."
pub const stock_phrase_size = 6

// An overlap like this outweighs an attribution that says otherwise.
pub fn Overlap.is_decisive(self, corpus: Corpus, tokens: Tokens) -> Bool {
  @shared >= telling_size
    and @shared * 5 >= @size * 4
    and @shared - @stock_size(corpus, tokens) >= telling_size
}

// Counts the tokens of the remarks that the source makes too, but only about other passages.
fn Overlap.stock_size(self, corpus: Corpus, tokens: Tokens) -> Int {
  // For each way in which the source's fragments open, these are the endings that they're under.
  var endings = Map<Int, Set<List<Int>?>>()
  for fragment in corpus.layers[@source].fragments {
    ids = tokens.of_fragment(corpus, fragment)
    if ids.size < shingle_size { continue }
    endings.get_or_insert(shingle(ids, 0), Set()).add(tokens.ending_above(corpus, fragment))
  }

  corpus.layers[@copy_layer].fragments.sum(fragment => {
    ids = tokens.of_fragment(corpus, fragment)
    ours = tokens.ending_above(corpus, fragment)
    is_stock = ids.size >= shingle_size
      and ours is not none
      and endings.get(shingle(ids, 0)) is some(theirs)
      and not theirs.has(none)
      and not theirs.has(ours)
    if is_stock { ids.size } else { 0 }
  })
}

// Two trimmed copies may share only a little, but most of a quotation has to be in its original.
pub fn Overlap.is_suggestive(self, corpus: Corpus) -> Bool {
  (@shared > shingle_size + 1 and @shared * 2 >= @size)
    or (@shared >= telling_size and not corpus.layers[@source].is_original())
}

// Whether one of two trimmed copies picks up just where the other leaves off.
pub fn Overlap.dovetails(self, corpus: Corpus, tokens: Tokens) -> Bool {
  if corpus.layers[@source].is_original() { return false }
  for ours in corpus.layers[@copy_layer].fragments {
    for theirs in corpus.layers[@source].fragments {
      (a, b) = (tokens.of_fragment(corpus, ours), tokens.of_fragment(corpus, theirs))
      for size in shingle_size..=min(min(a.size, b.size) - 1, @shared) {
        if a.ends_with(b[..size]) or b.ends_with(a[..size]) { return true }
      }
    }
  }

  false
}

// Whether two trimmed copies have a whole paragraph in common that's more than a stock phrase.
pub fn Overlap.has_whole_paragraph(self, corpus: Corpus, tokens: Tokens) -> Bool {
  if corpus.layers[@source].is_original() { return false }
  theirs = tokens.paragraphs(corpus, @source)
  corpus.paragraphs(@copy_layer).any(((start, end)) => {
    ids = tokens.of_words(start, end)
    has_own_code = corpus.words[start..end].any(word => word.is_code and not word.is_stock_code())
    is_prose = not corpus.words[start].is_code
    is_telling =
      (has_own_code and ids.size >= shingle_size) or (is_prose and ids.size > stock_phrase_size)
    is_telling and theirs.any(paragraph => paragraph == ids)
  })
}

pub fn find(corpus: Corpus, tokens: Tokens) -> List<Overlap> {
  var witnesses = Map<Int, List<Int>>(), overlaps = List<Overlap>()
  for layer in tokens.layers_by_authority(corpus) {
    is_original = corpus.layers[layer].is_original()
    if not is_original {
      size = tokens.layer_size(corpus, layer)
      for source, shared in count_shared(corpus, tokens, layer, witnesses) {
        overlaps.push(Overlap { copy_layer: layer, source, shared, size })
      }
    }

    for fragment in corpus.layers[layer].fragments {
      ids = tokens.of_fragment(corpus, fragment)
      for at in 0..=ids.size - shingle_size {
        edit layers = witnesses.get_or_insert(shingle(ids, at), [])
        if layers.last() != layer and (is_original or layers.size < max_witnesses) {
          layers.push(layer)
        }
      }
    }
  }

  overlaps
}

// Counts, for each witness, the tokens of `layer` that are in a shingle which that witness has too.
fn count_shared(
  corpus: Corpus,
  tokens: Tokens,
  layer: Int,
  witnesses: Map<Int, List<Int>>,
) -> Map<Int, Int> {
  var shared = Map<Int, Int>()
  for fragment in corpus.layers[layer].fragments {
    add_shared(edit shared, tokens.of_fragment(corpus, fragment), witnesses)
  }

  // A fragment that's too short for a shingle counts for the witnesses that the others have found.
  for fragment in corpus.layers[layer].fragments {
    size = tokens.of_fragment(corpus, fragment).size
    if size >= shingle_size { continue }
    for source in shared.keys() {
      if tokens.is_within(corpus, fragment, source) { shared[source] += size }
    }
  }

  shared
}

// Adds to each witness's count the tokens of `ids` that are in a shingle which it has too.
pub fn add_shared(edit shared: Map<Int, Int>, ids: [Int], witnesses: Map<Int, List<Int>>) {
  var counted_to = Map<Int, Int>()
  for at in 0..=ids.size - shingle_size {
    sources = witnesses.get(shingle(ids, at)) else continue
    for source in sources {
      end = at + shingle_size
      shared.get_or_insert(source, 0) += end - max(at, counted_to.get(source) else 0)
      counted_to[source] = end
    }
  }
}
