// Tells apart the remarks that someone wrote, in the same words, under several passages.
import ./layers { Corpus }
import ./tokens { Tokens, find_run, shingle_size }

pub type Remarks {
  corpus: read Corpus,
  tokens: read Tokens,
  // Where each token occurs.
  places: List<List<Int>>,
  // The fragments that open with such a remark, in any email. Each has the number of tokens above
  // it that it takes to tell its passage from the others.
  recurring: Map<Int, Int> = Map(),
}

pub fn find(corpus: Corpus, tokens: Tokens) -> Remarks {
  var places = List.filled((tokens.ids.max() else 0) + 1, List<Int>())
  for at, id in tokens.ids { places[id].push(at) }
  var remarks = Remarks { corpus, tokens, places }

  // The deepest go first, since a recurring remark can have a recurring answer.
  fragments = List
    .filled_by(corpus.fragments.size, at => Int(at))
    .sorted_by(at => -corpus.layers[corpus.fragments[at].layer].depth)
  for fragment in fragments { remarks.consider(fragment) }
  remarks
}

pub fn Remarks.is_recurring(self, fragment: Int) -> Bool { @recurring.has(fragment) }

// Whether two fragments open with remarks on different passages, however alike their words are.
pub fn Remarks.are_separate(self, a: Int, b: Int) -> Bool {
  var ours = a, theirs = b
  while @recurring.get(ours) is some(our_size) and @recurring.get(theirs) is some(their_size) {
    (ours, theirs) = (@above(ours) else break, @above(theirs) else break)
    (x, y) = (@ids(ours), @ids(theirs))
    is_same_passage = x.common_suffix(y).size >= max(our_size, their_size)
      or find_run(x, y) is not none
      or find_run(y, x) is not none
    if not is_same_passage { return true }
  }

  false
}

// Counts the tokens that are alike above two fragments, reading upward through the exchange.
pub fn Remarks.shared_context(self, a: Int, b: Int) -> Int {
  var ours = a, theirs = b, shared = 0
  while @above(ours) is some(x) and @above(theirs) is some(y) {
    size = @ids(x).common_suffix(@ids(y)).size
    shared += size
    if size < min(@ids(x).size, @ids(y).size) { break }
    (ours, theirs) = (x, y)
  }

  shared
}

// A remark recurs if its email quotes it more than once, and always directly under a passage of its
// own.
fn Remarks.consider(edit self, fragment: Int) {
  is_quoted = not @corpus.layers[@corpus.fragments[fragment].layer].is_original()
  if not is_quoted or @above(fragment) is none or @is_recurring(fragment) { return }
  quotings = @quotings(fragment)
  if quotings.size < 2 or not quotings.all(place => @is_under_own_passage(place)) { return }

  passages = quotings.filter_map(place => @above(@fragment_at(place)))
  var telling_size = shingle_size
  for i, passage in passages {
    for other in passages[..i] {
      telling_size = max(telling_size, @ids(passage).common_suffix(@ids(other)).size + 1)
    }
  }

  for place in @starts(fragment) {
    if @is_directly_under(place) and @has_words_at(fragment, place) {
      @recurring[@fragment_at(place)] = telling_size
    }
  }
}

fn Remarks.is_under_own_passage(self, place: Int) -> Bool {
  passage = @above(@fragment_at(place)) else return false
  @is_directly_under(place) and (@is_recurring(passage) or @quotings(passage).size == 1)
}

fn Remarks.is_directly_under(self, place: Int) -> Bool {
  fragment = @fragment_at(place)
  place == @tokens.starts[@corpus.fragments[fragment].start] and @above(fragment) is not none
}

// Returns each place where a fragment's own email quotes its words.
fn Remarks.quotings(self, fragment: Int) -> List<Int> {
  email = @corpus.layers[@corpus.fragments[fragment].layer].email
  @starts(fragment).filter(place => {
    layer = @corpus.layers[@corpus.fragments[@fragment_at(place)].layer]
    layer.email == email and not layer.is_original() and @has_words_at(fragment, place)
  })
}

// Returns the places where a fragment's words might start, going by the rarest of them.
fn Remarks.starts(self, fragment: Int) -> List<Int> {
  ids = @ids(fragment)
  rarest = ids.find_min_by(id => @places[id].size) else return []
  @places[ids[rarest]].filter(place => place >= rarest).map(place => place - rarest)
}

fn Remarks.has_words_at(self, fragment: Int, place: Int) -> Bool {
  end = @tokens.starts[@corpus.fragments[@fragment_at(place)].end]
  @tokens.ids[place..end].starts_with(@ids(fragment))
}

fn Remarks.above(self, fragment: Int) -> Int? { @corpus.answered_by(fragment) }

fn Remarks.fragment_at(self, token: Int) -> Int { @corpus.fragment_of_word[@tokens.word_of[token]] }

fn Remarks.ids(self, fragment: Int) -> [Int] { @tokens.of_fragment(@corpus, fragment) }
