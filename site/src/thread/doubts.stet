// Finds the words whose name is in doubt because of where they stand, unless another copy settles
// it.
import ../reading/email { Email }
import ./layers { Corpus }
import ./messages { Message, Woven }
import ./repeats { Repeats }
import ./tokens { is_elision }

pub fn mark_openings(
  emails: [Email],
  corpus: Corpus,
  repeats: Repeats,
  woven: [Woven],
) -> List<Message> {
  woven.map(each => {
    var message = copy each.message
    if has_doubtful_opening(emails, corpus, repeats, each) { message.evidence.doubt = :opening }
    message
  })
}

// A copy settles it by having the first words as the sender's, since then nothing was quoted there.
fn has_doubtful_opening(emails: [Email], corpus: Corpus, repeats: Repeats, woven: Woven) -> Bool {
  if woven.message.source != :pasted { return false }
  original = corpus.layers[woven.layers[0]]
  if not opens_unmarked(emails[original.email]) { return false }
  first = corpus.fragments[original.fragments.first() else return false].start
  not woven.layers[1..].any(at => {
    other = corpus.layers[at]
    other.credit is some(credit)
      and not credit.is_guess
      and not (other.is_original() and opens_unmarked(emails[other.email]))
      and not (original.credit is some(sender) and sender.person.differs_from(credit.person))
      and other.fragments.any(fragment => shown_for(corpus, repeats, fragment).has(first))
  })
}

// Whether the sender's words come straight after an attribution that opens an email with no
// markers. She may have cut her whole quotation, or it may be text from a webmail's screen.
fn opens_unmarked(email: Email) -> Bool {
  lines = email.lines
  lines.first_where(line => line.role != :blank)?.role is some(:attribution)
    and lines.first_where(line => line.is_speech() or line.role == :snip) is some(first)
    and first.is_speech()
    and first.depth == 0
    and not is_elision(first.text.trim())
    and lines.all(line => line.marked_depth == 0)
}

// Returns the words that are shown in place of a fragment's. A line of code may stand for several.
fn shown_for(corpus: Corpus, repeats: Repeats, fragment: Int) -> List<Int> {
  var shown = List<Int>()
  for word in corpus.fragments[fragment].start..corpus.fragments[fragment].end {
    (first, last) = (repeats.first_origins[word], repeats.origins[word])
    if corpus.fragment_of_word[first] == corpus.fragment_of_word[last] {
      for each in first..last { shown.push(each) }
    } else {
      shown.push(first)
    }

    shown.push(last)
  }

  shown
}
