// Traces each pasted line to the messages, passages and words that it became.
import ../reading/email { Email }
import ./layers { Corpus }
import ./messages { Woven }
import ./repeats { Repeats }
import ./tokens { parts_of }

// A run of the words that are shown, counted through all the passages in turn.
pub data Span { start: Int = 0, end: Int = 0 }

// What became of a line. `voices` has the message at each depth down to the line's own, and
// `passages` the passage that each of its words is shown in. `spans` has what each is shown as,
// with an empty one for each strewn marker, since a correction can make words of those.
pub data Trace {
  voices: List<Int>,
  passages: List<Int> = [],
  spans: List<Span> = [],
  is_repeat: Bool = false,
}

// There's one for each line of each email. `passage_of` has the passage in which each word of the
// corpus is shown.
pub fn trace_lines(
  emails: [Email],
  corpus: Corpus,
  repeats: Repeats,
  woven: [Woven],
  passage_of: [Int],
) -> List<List<Trace>> {
  var message_of = List.filled(corpus.layers.size, 0)
  for message, each in woven {
    for layer in each.layers { message_of[layer] = message }
  }

  var traces = corpus.line_layers.map(lines => {
    lines.map(open => Trace { voices: open.map(layer => message_of[layer]) })
  })

  spans = find_spans(corpus, repeats, woven)
  for at, word in corpus.words {
    email = corpus.layers[corpus.layer_of_word(at)].email
    edit trace = traces[email][word.spot.line.line]
    trace.is_repeat = (trace.is_repeat or trace.passages.is_empty()) and not repeats.is_shown(at)
    trace.passages.push(passage_of[at])
    if not word.is_code
        and emails[email].lines[word.spot.line.line].damage is some(:refilled(markers)) {
      while markers.has(trace.spans.size) { trace.spans.push(Span {}) }
    }

    trace.spans.push(spans[at])
  }

  traces
}

// Returns what each word of the corpus is shown as.
fn find_spans(corpus: Corpus, repeats: Repeats, woven: [Woven]) -> List<Span> {
  var shown_at = List.filled(corpus.words.size, 0)
  for position, at in woven.flat_map(each => each.words.map(placed => placed.at)) {
    shown_at[at] = position
  }

  List.filled_by(corpus.words.size, at => {
    word = corpus.words[at]
    (first, last) = (repeats.first_origins[at], repeats.origins[at])

    // A quoter's "[...]" is folded into a neighbor, but isn't a copy of it.
    if word.text != corpus.words[last].text and parts_of(word.text, word.is_code).is_empty() {
      return Span {}
    }

    is_one_run = first < last and shown_at[last] - shown_at[first] == last - first
    Span { start: shown_at[if is_one_run { first } else { last }], end: shown_at[last] + 1 }
  })
}
