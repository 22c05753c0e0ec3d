// Finishes the rewrapping stage. A line with too few markers goes back to the quotation above it,
// however long it is, if another copy shows that its words carry straight on from there.
import ../reading/email { Email, are_same_emails }
import ../reading/line { Line, Role }
import ../reading/tags { is_pasted_tag }
import ./groups { Groups }
import ./layers { Corpus }
import ./tokens { Tokens }

// This many tokens are enough to find a place in another copy.
const landmark_size = 8

type Copies {
  emails: [Email],
  corpus: read Corpus,
  tokens: read Tokens,
  groups: read Groups,
  // Each layer by itself, with only its own credit.
  ungrouped: Groups,
}

// What a line that spilled should have been.
pub data Spill { email: Int, line: Int, depth: Size, role: Role }

// How much deeper the lines could get. Each round of repairs uses some of it up, so they end.
pub spec fn headroom(emails: [Email]) -> Int {
  claim result >= 0

  emails.sum(email => headroom_of(email.lines))
}

spec fn headroom_of(lines: [Line]) -> Int {
  claim result >= 0

  lines.sum(line => Size.largest() - line.depth)
}

// A spill makes its line deeper, but no deeper than some other line.
pub spec fn Spill.deepens(self, emails: [Email]) -> Bool {
  0 <= @email < emails.size
    and 0 <= @line < emails[@email].lines.size
    and emails[@email].lines[@line].depth < @depth
    and any email in emails {
      any line in email.lines { line.depth == @depth }
    }
}

pub fn repair(edit emails: [Email], found: [Spill]) {
  proved require every spill in found { spill.deepens(emails) }
  claim are_same_emails(old emails, emails)
  claim found.is_empty() or headroom(emails) < headroom(old emails) by {
    if found.last() is some(last) { deeper_emails(old emails, emails, last.email, last.line) }
  }

  for at, spill in found {
    invariant if found[..at].last() is some(last) {
      emails[last.email].lines[last.line].depth == last.depth
    }

    edit line = emails[spill.email].lines[spill.line]
    line.depth = spill.depth
    if not line.is_patch { line.role = spill.role }
    line.damage = :spilled
  }
}

pub fn find(emails: [Email], corpus: Corpus, tokens: Tokens, groups: Groups) -> List<Spill> {
  claim every spill in result { spill.deepens(emails) }

  copies = Copies { emails, corpus, tokens, groups, ungrouped: Groups(corpus) }
  suspects = corpus.fragments
    .map(fragment => fragment.start)
    .filter(word => word > 0 and copies.could_spill(word, copies.line_of(word - 1).depth))
  if suspects.is_empty() { return [] }

  // Lists where the two tokens around each suspect's line break stand together.
  var places = Map.of(suspects, word => (copies.pair_at(tokens.starts[word]), List<Int>()))
  for at in 1..tokens.ids.size {
    if edit places.get(copies.pair_at(at)) is some(found) { found.push(at) }
  }

  suspects.flat_map(word => {
    readings = places[copies.pair_at(tokens.starts[word])].map(place => copies.spills(word, place))
    copy readings.max_by(spills => spills.size) else []
  })
}

// Whether this word opens a line that directly follows another, and is shallower than `depth`.
fn Copies.could_spill(self, word: Int, depth: Int) -> Bool {
  (above, at) = (@corpus.words[word - 1].spot.line, @corpus.words[word].spot.line)
  (at.paste, at.email, at.line) == (above.paste, above.email, above.line + 1)
    and @line_of(word).depth < depth
    and not @line_of(word).is_corrected
    and 0 < @tokens.starts[word] < @tokens.starts[word + 1]
}

// Returns the whole lines, from the word `first`, that the copy at `place` shows to have spilled.
fn Copies.spills(self, first: Int, place: Int) -> List<Spill> {
  claim every spill in result { spill.deepens(@emails) }

  start = @tokens.starts[first]
  witness = @corpus.fragments[@corpus.fragment_of_word[@tokens.word_of[place]]]
  landmark = @landmark(first)
  if landmark.is_empty()
      or not @tokens.ids[@tokens.starts[witness.start]..place].ends_with(landmark) {
    return []
  }

  size = @tokens.ids[start..].common_prefix(@tokens.ids[place..@tokens.starts[witness.end]]).size
  if not @is_witness(first, @tokens.word_of[place], landmark.size + size) { return [] }

  depth = @line_of(first - 1).depth
  var spills = List<Spill>(), word = first
  while word < @corpus.words.size and @could_spill(word, depth) {
    end = @line_end(word)
    if @tokens.starts[end] > start + size { break }
    theirs = place + @tokens.starts[word] - start
    if @is_new_start(theirs, place + size - theirs) { break }
    spills.push(Spill {
      email: @email_of(word),
      line: @corpus.words[word].spot.line.line,
      depth,
      role: @line_of(@tokens.word_of[theirs]).role,
    })

    word = end
  }

  spills
}

// Returns the last tokens before this word, back to where the quotation may have been trimmed.
fn Copies.landmark(self, word: Int) -> [Int] {
  var start = word
  while not @tokens.of_words(start - 1, start).is_empty() {
    start -= 1
    is_enough = @tokens.of_words(start, word).size >= landmark_size
    if is_enough or @corpus.words[start].opening is :unknown | :paragraph(_) { break }
  }

  @tokens.of_words(start, word)
}

// Whether the word `theirs` is in a copy of the message that's quoted above `first`, given that
// `shared` tokens are alike there. If the message itself was pasted, nothing else counts.
fn Copies.is_witness(self, first: Int, theirs: Int, shared: Int) -> Bool {
  (quoted, witness) = (@corpus.layer_of_word(first - 1), @corpus.layer_of_word(theirs))
  is_grouped = @groups.group_of[quoted] == @groups.group_of[witness]
  is_disputed = @ungrouped.of(quoted).contradicts(@ungrouped.of(witness))

  // The next version of a patch will do for a copy, but has the lines that a reviewer proposed.
  is_proposal = is_disputed and @corpus.words[theirs].opening == :line
  is_whole = @corpus.layers[witness].is_original() and not is_proposal
  if @groups.of(quoted).original is not none { return is_grouped and is_whole }
  if is_whole and @groups.has_version(quoted, witness) { return true }

  // Spills can leave too little of a quotation for it to have been grouped.
  is_elsewhere = @email_of(theirs) != @email_of(first)
  not is_disputed and (is_grouped or (is_elsewhere and shared >= landmark_size))
}

// Whether a line of the other copy starts at this token, and shows nothing about a spill. That's so
// of a tag, of a line that was itself repaired, and of a new paragraph that has too few tokens
// `alike` to rule out chance.
fn Copies.is_new_start(self, token: Int, alike: Int) -> Bool {
  word = @tokens.word_of[token]
  if @tokens.starts[word] != token or @corpus.words[word].spot.word != 0 { return false }
  is_pasted_tag(@line_of(word).text)
    or @line_of(word).damage is not none
    or (@corpus.words[word].opening is :paragraph(_) and alike < landmark_size)
}

fn Copies.line_end(self, word: Int) -> Int {
  size = @corpus.words[word + 1..].find_where(next => next.spot.word == 0)
  word + 1 + (size else @corpus.words.size - word - 1)
}

fn Copies.pair_at(self, token: Int) -> Int {
  @tokens.ids[token - 1] * @tokens.ids.size + @tokens.ids[token]
}

fn Copies.email_of(self, word: Int) -> Int { @corpus.layers[@corpus.layer_of_word(word)].email }

fn Copies.line_of(self, word: Int) -> read Line {
  @emails[@email_of(word)].lines[@corpus.words[word].spot.line.line]
}

spec fn none_shallower(before: [Line], after: [Line]) -> Bool {
  after.size == before.size and every at, line in before { after[at].depth >= line.depth }
}

proof fn deeper_lines(before: [Line], after: [Line], at: Int) {
  require none_shallower(before, after)
  claim headroom_of(after) <= headroom_of(before)
  claim if 0 <= at < before.size and after[at].depth > before[at].depth {
    headroom_of(after) < headroom_of(before)
  }

  if before.size > 0 {
    deeper_lines(before[..before.size - 1], after[..after.size - 1], at)
  }
}

proof fn deeper_emails(before: [Email], after: [Email], email: Int, line: Int) {
  require after.size == before.size
  require every at, each in before { none_shallower(each.lines, after[at].lines) }
  claim headroom(after) <= headroom(before)
  claim if 0 <= email < before.size
      and 0 <= line < before[email].lines.size
      and after[email].lines[line].depth > before[email].lines[line].depth {
    headroom(after) < headroom(before)
  }

  if before.size > 0 {
    last = before.size - 1
    deeper_lines(before[last].lines, after[last].lines, line)
    deeper_emails(before[..last], after[..last], email, line)
  }
}
