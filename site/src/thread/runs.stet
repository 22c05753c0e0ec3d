// Matches the words of a quotation with those of the earlier copies of its message.
import ../reading/prose { ends_sentence }
import ./layers { Corpus, Fragment }
import ./remarks { Remarks }
import ./tokens { Tokens, shingle_size }

// A run of this many tokens is a repeat wherever it starts and ends.
const sure_size = 12

// `size` tokens from `start` are the same as those from `target`, which is in an earlier copy.
data Run { start: Int, target: Int, size: Int }

// The earlier copies of one message. It's complete if its original is among them.
pub type Known {
  corpus: read Corpus,
  pub readonly tokens: read Tokens,
  remarks: read Remarks,
  is_complete: Bool,
  // Where each token occurs.
  places: Map<Int, List<Int>> = Map(),
  // What the copy that's being read has matched so far.
  matched: List<Run> = [],
}

pub fn Known.new(corpus: Corpus, tokens: Tokens, remarks: Remarks, is_complete: Bool) -> Known {
  Known { corpus, tokens, remarks, is_complete }
}

// Makes a copy's fragments known, once that copy has been read.
pub fn Known.add_copy(edit self, fragments: [Fragment]) {
  @matched.clear()
  for fragment in fragments {
    for at in @tokens.starts[fragment.start]..@tokens.starts[fragment.end] {
      @places.get_or_insert(@tokens.ids[at], []).push(at)
    }
  }
}

// Returns, for each word of the fragment, the known token that its last token repeats.
pub fn Known.find_repeats(edit self, fragment: Fragment) -> List<Int?> {
  claim identical(@tokens, old @tokens)
  claim every i, found in result {
    if found is some(last) { @tokens.is_match(fragment.start + i, last) }
  }

  var repeats = List<Int?>(), word = fragment.start
  while word < fragment.end {
    invariant word == fragment.start + repeats.size

    run = @best_run(fragment, word) else {
      repeats.push(none)
      word += 1
      continue
    }

    while word < fragment.end and @tokens.starts[word + 1] <= run.start + run.size {
      last_token = @tokens.starts[word + 1] - 1
      repeats.push(run.target + last_token - run.start)
      word += 1
    }

    @matched.push(run)
  }

  repeats
}

// What the runs are under settles a tie. Failing that, quoters mostly keep to the order of what
// they quote.
fn Known.best_run(self, fragment: Fragment, word: Int) -> Run? {
  claim if result is some(run) {
    @tokens.starts.get(word) == run.start and @tokens.recur(run.start, run.size, run.target)
  }

  cursor = @matched.last().map(run => run.target + run.size) else 0
  start = @tokens.starts[word]
  if start == @tokens.starts[word + 1] { return none }
  var best: Run? = none, best_score = (0, 0, false)
  for target in try @places.get(@tokens.ids[start]) {
    run = @extend(fragment, start, target)
    if run.size == 0 or run.size < best_score.0 or not @is_repeat(fragment, run) { continue }

    score = (run.size, @shared_context(fragment, run), target >= cursor)
    if score > best_score { (best, best_score) = (run, score) }
  }

  best
}

// A run stays within both fragments, and doesn't end partway through a line of code.
fn Known.extend(self, fragment: Fragment, start: Int, target: Int) -> Run {
  claim result.start == start and @tokens.recur(start, result.size, result.target)

  end = @tokens.starts[fragment.end]
  target_end = @tokens.starts[@fragment_at(target).end]
  size = @tokens.ids[start..end].common_prefix(@tokens.ids[target..target_end]).size
  if start + size == end { return Run { start, target, size } }
  Run { start, target, size: @tokens.starts[@tokens.word_of[start + size]] - start }
}

fn Known.fragment_at(self, token: Int) -> read Fragment {
  @corpus.fragments[@corpus.fragment_of_word[@tokens.word_of[token]]]
}

// People use the same phrase twice, and patches the same line. So a short run is a repeat only if
// each of its ends is at a place where one of the two copies could have been trimmed.
fn Known.is_repeat(self, fragment: Fragment, run: Run) -> Bool {
  if not @is_complete and @is_another_remark(fragment, run) { return false }
  if run.size >= sure_size { return true }
  ours = (@is_edge(fragment, run.start), @is_edge(fragment, run.start + run.size))
  if @is_complete {
    is_long = run.size >= shingle_size
    return (ours.0 or (is_long and @starts_line(run.start)))
      and (ours.1 or (is_long and @starts_line(run.start + run.size)))
  }

  target = @fragment_at(run.target)
  theirs = (@is_edge(target, run.target), @is_edge(target, run.target + run.size))
  if not ((ours.0 or theirs.0) and (ours.1 or theirs.1)) { return false }
  is_whole = run.size == @tokens.of_words(fragment.start, fragment.end).size
  if not is_whole and @is_stock_code(run) { return false }
  if run.size >= shingle_size { return true }

  // Someone can say "Yes." twice in one email.
  (is_whole or (ours.0 and theirs.0) or (ours.1 and theirs.1))
    and not @is_matched(run.target)
    and @has_same_context(fragment, run) != false
}

fn Known.is_matched(self, token: Int) -> Bool {
  @matched.any(run => run.target <= token < run.target + run.size)
}

// A remark that recurs repeats only the one under the same passage. Where a copy doesn't show what
// that was under, the first to match it has it.
fn Known.is_another_remark(self, fragment: Fragment, run: Run) -> Bool {
  target = @fragment_at(run.target)
  (ours, theirs) = (@number_of(fragment), @number_of(target))
  if not @remarks.is_recurring(ours) { return false }
  is_aligned =
    run.start - @tokens.starts[fragment.start] == run.target - @tokens.starts[target.start]
  if is_aligned and @remarks.is_recurring(theirs) {
    @remarks.are_separate(ours, theirs)
  } else {
    @is_matched(run.target)
  }
}

fn Known.number_of(self, fragment: Fragment) -> Int { @corpus.fragment_of_word[fragment.start] }

fn Known.starts_line(self, token: Int) -> Bool {
  @corpus.words[@tokens.word_of[token]].spot.word == 0
}

fn Known.is_stock_code(self, run: Run) -> Bool {
  words = @corpus.words[@tokens.word_of[run.start]..=@tokens.word_of[run.start + run.size - 1]]
  words.all(word => word.is_stock_code())
}

// Whether a copy could have been trimmed just before this token of the fragment.
fn Known.is_edge(self, fragment: Fragment, token: Int) -> Bool {
  if token == @tokens.starts[fragment.start] or token == @tokens.starts[fragment.end] {
    return true
  }

  (last, next) = (@tokens.word_of[token - 1], @tokens.word_of[token])
  if last == next { return false }
  (before, after) = (@corpus.words[last], @corpus.words[next])
  is_elided = next > last + 1
  if @is_complete {
    is_elided or after.opening != :space or ends_sentence(before.text)
  } else {
    is_elided or after.opening is :paragraph(_)
  }
}

// Whether both copies have the run under the same words. It's none unless it opens an answer in
// both.
fn Known.has_same_context(self, fragment: Fragment, run: Run) -> Bool? {
  target = @fragment_at(run.target)
  if run.start != @tokens.starts[fragment.start] or run.target != @tokens.starts[target.start] {
    return none
  }

  @context(try fragment.follows) == @context(try target.follows)
}

// Many lines of code end alike, so this says how far up the two contexts agree.
fn Known.shared_context(self, fragment: Fragment, run: Run) -> Int {
  if @has_same_context(fragment, run) != true { return 0 }
  max(@remarks.shared_context(@number_of(fragment), @number_of(@fragment_at(run.target))), 1)
}

fn Known.context(self, word: Int) -> [Int] {
  fragment = @corpus.fragments[@corpus.fragment_of_word[word]]
  @tokens.of_words(fragment.start, word + 1).last_items(1)
}
