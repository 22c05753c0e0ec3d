// Writes a reply that quotes only the passages that were picked.
import ../reading/credit
import ../thread/conversation { Turn }
import ../thread/passages { joined }
import ../thread/speakers { Speaker }
import ../thread/thread { Thread }
import ../thread/word { Word }
import ./rows
import ./typed
import ./wrapping { Width, default_width }

const min_text_width = 40

// `voices` has the message that's quoted at each depth, ending with the passage's own. An orphan is
// an answer to a passage that isn't quoted.
pub data Quote { passage: Int, voices: List<Int>, is_orphan: Bool }

// What the reader has made of one passage. `left_out` and `notes` go by the positions of its words.
// A note is an answer under one word, and `answer` goes under all that's kept.
pub data Choice { answer: Text = "", left_out: Set<Int> = Set(), notes: Map<Int, Text> = Map() }

// `picks` has each passage that's to be quoted.
pub fn plan(thread: Thread, turns: [Turn], picks: Map<Int, Choice>) -> List<Quote> {
  // Just the picked passages are quoted, in the order of the conversation.
  claim result.map(quote => quote.passage)
    == turns.filter(turn => picks.has(turn.passage)).map(turn => turn.passage)

  // The name that's directly above a passage is that of its own message.
  claim every quote in result {
    quote.voices.last() == thread.passages[quote.passage].message
  }

  outer = nest(thread, turns, picks)
  turns.filter(turn => picks.has(turn.passage)).map(turn => Quote {
    passage: turn.passage,
    voices: outer[turn.passage] + [thread.passages[turn.passage].message],
    is_orphan: is_orphan(thread, turn, picks),
  })
}

// Words that carry on from a passage that's quoted aren't a new answer, and nor is a citation.
fn is_orphan(thread: Thread, turn: Turn, picks: Map<Int, Choice>) -> Bool {
  is_answer = match thread.passages[turn.passage].link {
    :opens | :answers(_) => true
    :continues => not picks.has(turn.passage - 1)
    :cited_by(_) => false
  }

  is_answer and turn.under is some(under) and not picks.has(under)
}

// Returns the messages that each passage is quoted inside. It goes one layer deeper than the
// deepest response to it. Those that aren't picked take up no layer, and nor does an exchange about
// something else.
fn nest(thread: Thread, turns: [Turn], picks: Map<Int, Choice>) -> List<List<Int>> {
  var outer = List.filled(thread.passages.size, List<Int>())
  for turn in reverse turns {
    under = turn.under else continue
    message = thread.passages[turn.passage].message
    var voices = copy outer[turn.passage]
    if picks.has(turn.passage) { voices.push(message) }
    is_response = thread.messages[message].source is :pasted | :quoted
    if is_response and voices.size >= outer[under].size { outer[under] = voices }
  }

  outer
}

// One line of the reply, apart from an answer, which may have several.
type Row =
  | quoted(depth: Size, words: List<Word>)
  | attribution(depth: Size, message: Int)
  | blank(depth: Size)
  | cut(depth: Size)
  | answer(Text)

// `speakers` has one for each message. With no width, only the quotations are wrapped.
pub fn write(
  thread: Thread,
  speakers: [Speaker],
  quotes: [Quote],
  picks: Map<Int, Choice>,
  width: Width?,
) -> Text {
  // The text has these rows and nothing else.
  claim result == lay_out(thread, quotes, picks, width)
    .flat_map(row => spelled(row, thread, speakers, width) + "\n")

  var text = ""
  for row in lay_out(thread, quotes, picks, width) {
    text.add(row.text(thread, speakers, width) + "\n")
  }

  text
}

fn lay_out(thread: Thread, quotes: [Quote], picks: Map<Int, Choice>, width: Width?) -> List<Row> {
  // A reader finds each kept word once, in order and under its own attribution, with each answer
  // straight after its word or its passage, and finds no other word.
  claim read_back(result) == quotes.flat_map(quote => meant(thread, quote, picks))
  claim has_code_alone(result) and are_settled(result, width)

  var all = List<Row>(), open = List<Int>()
  for i, quote in quotes {
    invariant read_back(all) == quotes[..i].flat_map(each => meant(thread, each, picks))
    invariant voices_after(all) == open and has_code_alone(all) and are_settled(all, width)

    introduced = open.common_prefix(quote.voices).size
    if i > 0 { add_gap(edit all, quotes[i - 1], quote, introduced) }
    if introduced < quote.voices.size {
      add_attributions(edit all, quote.voices, introduced)
      open = copy quote.voices
    }

    words = thread.passages[quote.passage].words
    add_passage(edit all, words, picks[quote.passage], quote.voices.size, width)
  }

  all
}

// If something was left out, a passage mustn't seem to follow on from the one above, or answer it.
fn add_gap(edit all: List<Row>, above: Quote, below: Quote, introduced: Int) {
  claim read_back(all) == read_back(old all) and voices_after(all) == voices_after(old all)
  claim quotes_no_more(all, old all)

  if all.last() is some(:answer(_)) { return all.push(:blank(0)) }
  depth = below.voices.size
  all.push(:blank(min(min(above.voices.size, depth), introduced)))
  skips_own_words = above.voices == below.voices and below.passage != above.passage + 1
  has_attribution = introduced < depth
  if skips_own_words or (below.is_orphan and not has_attribution) {
    add_cut(edit all, depth)
    all.push(:blank(depth))
  }
}

// An answer already shows that the quotation breaks off, and so does a mark just above.
fn add_cut(edit all: List<Row>, depth: Size) {
  claim read_back(all) == read_back(old all) and voices_after(all) == voices_after(old all)
  claim quotes_no_more(all, old all)

  match all {
    [.., :answer(_)] | [.., :answer(_), :blank(_)] => {}
    [.., :cut(above), :blank(_)] if above == depth => all.truncate(all.size - 1)
    else => all.push(:cut(depth))
  }
}

fn add_attributions(edit all: List<Row>, voices: [Int], introduced: Size) {
  proved require introduced < voices.size and voices[..introduced].is_prefix_of(voices_after(all))
  claim read_back(all) == read_back(old all) and voices_after(all) == voices
  claim quotes_no_more(all, old all)

  for level in introduced..voices.size { all.push(:attribution(level, voices[level])) }
}

fn add_passage(edit all: List<Row>, words: [Word], choice: Choice, depth: Size, width: Width?) {
  spec voice = voices_after(old all).get(depth - 1)
  claim if has_code_alone(old all) { has_code_alone(all) }
  claim if are_settled(old all, width) { are_settled(all, width) }
  claim voices_after(all) == voices_after(old all)
  claim read_back(all)
    == read_back(old all) + kept(voice, words, choice, words.size) + answered(choice.answer)

  // The kept words from `start` are waiting to be wrapped together.
  var start = 0
  for at in 0..words.size {
    invariant 0 <= start <= at
      and (start == at or (at < words.size and not choice.left_out.has(at)))
    invariant voices_after(all) == voices_after(old all)
    invariant read_back(all) + quoted_from(voice, words[start..at])
      == read_back(old all) + kept(voice, words, choice, at)

    if choice.left_out.has(at) {
      start = at + 1
      continue
    }

    note = choice.notes.get(at) else ""
    if note.is_blank() and at + 1 < words.size and not choice.left_out.has(at + 1) { continue }
    if choice.left_out.has(start - 1) { add_cut(edit all, depth) }
    add_words(edit all, words[start..=at], depth, width)
    add_answer(edit all, note)
    start = at + 1
  }

  add_answer(edit all, choice.answer)
  if choice.left_out.has(words.size - 1) { add_cut(edit all, depth) }
}

fn add_words(edit all: List<Row>, words: [Word], depth: Size, width: Width?) {
  claim if has_code_alone(old all) { has_code_alone(all) }
  claim if are_settled(old all, width) { are_settled(all, width) }
  claim voices_after(all) == voices_after(old all)
  claim read_back(all)
    == read_back(old all) + quoted_from(voices_after(old all).get(depth - 1), words)

  if all.last() is some(:answer(_)) { all.push(:blank(0)) }
  columns = max((width else default_width) - marker(depth).size, min_text_width)
  laid = rows.lay_out(words, columns, is_strict: width is not none)
  for at, row in laid {
    invariant voices_after(all) == voices_after(old all)
    invariant read_back(all)
      == read_back(old all) + quoted_from(voices_after(old all).get(depth - 1), joined(laid[..at]))

    all.push(if row.is_empty() { :blank(depth) } else { :quoted(depth, row) })
  }
}

fn add_answer(edit all: List<Row>, answer: Str) {
  claim quotes_no_more(all, old all)
  claim voices_after(all) == voices_after(old all)
  claim read_back(all) == read_back(old all) + answered(answer)

  if answer.is_blank() { return }
  all.push(:blank(0))
  all.push(:answer(typed.trim_end(answer)))
}

fn Row.text(self, thread: Thread, speakers: [Speaker], width: Width?) -> Text {
  claim result == spelled(self, thread, speakers, width)

  match self {
    :quoted(depth, words) => marker(depth) + rows.text_of(words)
    :attribution(depth, message) => marker(depth) + attribution(thread, message, speakers[message])
    :blank(depth) => marker(depth).trim_end()
    :cut(depth) => "{marker(depth)}[...]"
    :answer(text) => wrapping.wrap(text, width)
  }
}

fn marker(depth: Int) -> Text { "> ".repeat(depth) }

fn attribution(thread: Thread, message: Int, speaker: Speaker) -> Text {
  name = match speaker.name {
    some(name) => if speaker.basis.is_doubtful { "{name} (presumably)" } else { name }
    none => "{credit.nobody} (unattributed)"
  }

  if thread.messages[message].stamp is some(stamp) {
    "On {stamp.written}, {name} wrote:"
  } else {
    "{name} wrote:"
  }
}

// What follows is how someone who gets the reply would read it.

spec type Said = quoted(message: Int?, word: Word) | answer([u8])

spec fn meant(thread: Thread, quote: Quote, picks: Map<Int, Choice>) -> [Said] {
  passage = thread.passages.get(quote.passage) else return []
  choice = picks.get(quote.passage) else return []
  kept(quote.voices.last(), passage.words, choice, passage.words.size) + answered(choice.answer)
}

// Those of the first `end` words that aren't left out, each followed by its note.
spec fn kept(message: Int?, words: [Word], choice: Choice, end: Int) -> [Said] {
  word = words.get(end - 1) else return []
  above = kept(message, words, choice, end - 1)
  if choice.left_out.has(end - 1) { return above }
  above + [Said.quoted(message, word)] + answered(choice.notes.get(end - 1) else "")
}

spec fn quoted_from(message: Int?, words: [Word]) -> [Said] {
  words.map(word => Said.quoted(message, word))
}

spec fn answered(text: Str) -> [Said] {
  if text.is_blank() { [] } else { [Said.answer(typed.trim_end(text))] }
}

spec fn read_back(all: [Row]) -> [Said] {
  last = all.last() else return []
  above = all[..all.size - 1]
  match last {
    :quoted(depth, words) =>
      read_back(above) + quoted_from(voices_after(above).get(depth - 1), words)
    :answer(text) => read_back(above) + [Said.answer(text)]
    else => read_back(above)
  }
}

// An attribution names the layer below it, and ends any that are deeper.
spec fn voices_after(all: [Row]) -> [Int] {
  last = all.last() else return []
  open = voices_after(all[..all.size - 1])
  if last is :attribution(depth, message) {
    open[..min(depth, open.size)] + [message]
  } else {
    open
  }
}

// A line of code has a row to itself, so it's spelled as its markers and then its very bytes.
spec fn has_code_alone(all: [Row]) -> Bool {
  every row in all {
    if row is :quoted(_, words) { words.size == 1 or words.all(word => not word.is_code) }
  }
}

// Each quoted row that can be wrapped fits with its markers, or has at most 40 columns after them.
spec fn are_settled(all: [Row], width: Width?) -> Bool {
  every row in all {
    if width is some(columns) and row is :quoted(depth, words) {
      rows.is_settled(words, max(columns - 2 * depth, 40))
    }
  }
}

spec fn quotes_no_more(all: [Row], before: [Row]) -> Bool {
  every row in all { row is not :quoted(_, _) or before.has(row) }
}

spec fn spelled(row: Row, thread: Thread, speakers: [Speaker], width: Width?) -> [u8] {
  match row {
    :quoted(depth, words) => "> ".repeat(depth) + rows.spaced(words)
    :attribution(depth, message) => "> ".repeat(depth) + naming(thread, speakers, message)
    :blank(depth) => "> ".repeat(depth).trim_end()
    :cut(depth) => "> ".repeat(depth) + "[...]"
    :answer(text) => wrapping.wrap(text, width)
  }
}

spec fn naming(thread: Thread, speakers: [Speaker], message: Int) -> [u8] {
  speaker = speakers.get(message) else return ""
  date = if thread.messages.get(message)?.stamp is some(stamp) {
    "On {stamp.written}, "
  } else {
    ""
  }

  name = speaker.name else return "{date}Someone (unattributed) wrote:"
  "{date}{name}{if speaker.basis.is_doubtful { " (presumably)" } else { "" }} wrote:"
}
