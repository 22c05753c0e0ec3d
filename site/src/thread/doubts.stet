// Finds the words whose name is in doubt because of where they stand, unless another copy settles
// it.
import ../reading/cut_marks { is_cut_word }
import ../reading/email { Email }
import ./causes { Cause }
import ./groups { Groups }
import ./layers { Corpus }
import ./messages { Message, Woven }
import ./relays { is_relayed }
import ./repeats { Repeats }
import ./weave { Placed }

// Has the cause for each shown word of a quotation that's in doubt. The quoter's word in it is the
// copy that's shown.
pub fn find_quotations(corpus: Corpus, groups: Groups, repeats: Repeats) -> Map<Int, Cause> {
  var quotations = Map<Int, Int>()
  for at, fragment in corpus.fragments {
    if not fragment.is_doubtful() { continue }
    for word in shown_for(corpus, repeats, at) {
      is_same_message =
        groups.group_of[corpus.layer_of_word(word)] == groups.group_of[fragment.layer]
      if is_same_message { _ = quotations.get_or_insert(word, at) }
    }
  }

  if quotations.size == 0 { return Map() }
  var settled = Set<Int>()
  for at in 0..corpus.fragments.size {
    for word in shown_for(corpus, repeats, at) {
      if quotations.get(word) is some(quotation) and settles(corpus, groups, at, quotation) {
        settled.add(word)
      }
    }
  }

  var causes = Map<Int, Cause>()
  for word, quotation in quotations {
    if not settled.has(word) {
      cause = corpus.fragments[quotation].causes[0]
      causes[word] = Cause { ..cause, under: repeats.origins[cause.under] }
    }
  }

  causes
}

// Returns the positions among a message's words at which a doubtful quotation starts or ends.
pub fn edges(words: [Placed], causes: Map<Int, Cause>) -> Set<Int> {
  var found = Set<Int>()
  for i in 1..words.size {
    if causes.get(words[i].at) != causes.get(words[i - 1].at) { found.add(i) }
  }

  found
}

// Whether the fragment `witness` shows whose the words are that it shares with one in doubt.
fn settles(corpus: Corpus, groups: Groups, witness: Int, quotation: Int) -> Bool {
  (ours, theirs) = (corpus.fragments[quotation], corpus.fragments[witness])
  layer = corpus.layers[theirs.layer]
  if theirs.is_doubtful() or groups.group_of[theirs.layer] != groups.group_of[ours.layer] {
    return false
  }

  // A writer may go through her log again, a line at a time.
  if theirs.layer == ours.layer { return witness < quotation }
  if layer.is_original() { return true }
  layer.credit is some(credit)
    and not credit.is_guess
    and not is_relayed(corpus, groups, theirs.layer, ours)
}

pub fn mark_openings(
  emails: [Email],
  corpus: Corpus,
  repeats: Repeats,
  woven: [Woven],
) -> List<Message> {
  woven.map(each => {
    var message = copy each.message
    if has_doubtful_opening(emails, corpus, repeats, each) { message.evidence.doubt = :opening }
    message
  })
}

// A copy settles it by having the first words as the sender's, since then nothing was quoted there.
fn has_doubtful_opening(emails: [Email], corpus: Corpus, repeats: Repeats, woven: Woven) -> Bool {
  if woven.message.source != :pasted { return false }
  original = corpus.layers[woven.layers[0]]
  if not opens_unmarked(emails[original.email]) { return false }
  first = corpus.fragments[original.fragments.first() else return false].start
  not woven.layers[1..].any(at => {
    other = corpus.layers[at]
    other.credit is some(credit)
      and not credit.is_guess
      and not (other.is_original() and opens_unmarked(emails[other.email]))
      and not (original.credit is some(sender) and sender.person.differs_from(credit.person))
      and other.fragments.any(fragment => shown_for(corpus, repeats, fragment).has(first))
  })
}

// Whether the sender's words come straight after an attribution that opens an email with no
// markers. She may have cut her whole quotation, or it may be text from a webmail's screen.
fn opens_unmarked(email: Email) -> Bool {
  lines = email.lines
  lines.first_where(line => line.role != :blank)?.role is some(:attribution)
    and lines.first_where(line => line.is_speech() or line.role == :snip) is some(first)
    and first.is_speech()
    and first.depth == 0
    and not is_cut_word(first.text.trim())
    and lines.all(line => line.marked_depth == 0)
}

// Returns the words that are shown in place of a fragment's. A line of code may stand for several.
fn shown_for(corpus: Corpus, repeats: Repeats, fragment: Int) -> List<Int> {
  var shown = List<Int>()
  for word in corpus.fragments[fragment].start..corpus.fragments[fragment].end {
    (first, last) = (repeats.first_origins[word], repeats.origins[word])
    if corpus.fragment_of_word[first] == corpus.fragment_of_word[last] {
      for each in first..last { shown.push(each) }
    } else {
      shown.push(first)
    }

    shown.push(last)
  }

  shown
}
