// Notices, on a walk down one email, what puts a quotation's name in doubt. The cause is always a
// word of the quoter's that the quotation stands under. It's one that ends a line with a colon, or
// it ends an answer that she wrote after quoting a second person, which makes the two rivals.
import ./speakers { Doubt }

// `under` is the quoter's word.
pub data Cause { doubt: Doubt, under: Int }

// A cause that was written at `depth` covers what's quoted under it, as far down as `deepest`.
// Anything deeper has had an attribution since.
data Scope { cause: Cause, depth: Int, deepest: Int = Int.max_value() }

// The writer at `depth` has introduced a second person, and `is_quoted` once that person has
// spoken.
data Rival { depth: Int, is_quoted: Bool = false }

pub type Watch { scopes: List<Scope> = [], rivals: List<Rival> = [] }

pub fn Watch.new() -> Watch { Watch {} }

// Returns the innermost cause of each kind that covers a line at this depth. A colon comes first.
pub fn Watch.causes_over(self, depth: Int) -> List<Cause> {
  [Doubt.colon, Doubt.rivals].filter_map(doubt => {
    @scopes
      .filter(scope => scope.cause.doubt == doubt and scope.depth < depth <= scope.deepest)
      .max_by(scope => scope.depth)?.cause
  })
}

// `word` ends a line at `depth` with a colon, and something deeper comes next.
pub fn Watch.note_colon(edit self, depth: Int, word: Int) {
  @open(Cause { doubt: :colon, under: word }, depth)
}

// An attribution is believed, so no cause covers what it introduces.
pub fn Watch.note_attribution(edit self, depth: Int, is_second_person: Bool) {
  @scopes.retain(scope => scope.depth < depth)
  for edit scope in @scopes { scope.deepest = min(scope.deepest, depth) }

  has_rival = is_second_person or @rivals.any(rival => rival.depth == depth)
  @rivals.retain(rival => rival.depth < depth)
  if has_rival { @rivals.push(Rival { depth }) }
}

// A colon lasts only until its writer speaks again.
pub fn Watch.start_speech(edit self, depth: Int) { @close(:colon, depth) }

pub fn Watch.end_speech(edit self, depth: Int, last_word: Int) {
  for edit rival in @rivals {
    if depth > rival.depth { rival.is_quoted = true }
  }

  if @rivals.any(rival => rival.depth == depth and rival.is_quoted) {
    @open(Cause { doubt: :rivals, under: last_word }, depth)
  }
}

fn Watch.open(edit self, cause: Cause, depth: Int) {
  @close(cause.doubt, depth)
  @scopes.push(Scope { cause, depth })
}

fn Watch.close(edit self, doubt: Doubt, depth: Int) {
  @scopes.retain(scope => scope.cause.doubt != doubt or scope.depth != depth)
}
