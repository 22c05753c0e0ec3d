// Writes a reply that quotes only the passages that were picked.
import ../reading/credit
import ../thread/conversation { Turn }
import ../thread/speakers { Speaker }
import ../thread/thread { Thread }
import ./rows

const page_width = 76
const min_text_width = 40

// `voices` has the message that's quoted at each depth, ending with the passage's own.
pub data Quote { passage: Int, voices: List<Int> }

// `picks` maps each passage that's to be quoted to the answer that goes under it.
pub fn plan(thread: Thread, turns: [Turn], picks: Map<Int, Text>) -> List<Quote> {
  // Just the picked passages are quoted, in the order of the conversation.
  claim result.map(quote => quote.passage)
    == turns.filter(turn => picks.has(turn.passage)).map(turn => turn.passage)

  voices = nest(thread, turns, picks)
  turns
    .filter(turn => picks.has(turn.passage))
    .map(turn => Quote { passage: turn.passage, voices: voices[turn.passage] })
}

// Each passage is quoted one layer deeper than the deepest response to it. Those that aren't picked
// take up no layer, and nor does an exchange about something else.
fn nest(thread: Thread, turns: [Turn], picks: Map<Int, Text>) -> List<List<Int>> {
  var voices = List.filled(thread.passages.size, List<Int>())
  for turn in reverse turns {
    passage = thread.passages[turn.passage]
    if picks.has(turn.passage) { voices[turn.passage].push(passage.message) }
    under = turn.under else continue
    is_response = thread.messages[passage.message].source is :pasted | :quoted
    if is_response and voices[turn.passage].size >= voices[under].size {
      voices[under] = copy voices[turn.passage]
    }
  }

  voices
}

// `speakers` has one for each message.
pub fn write(thread: Thread, speakers: [Speaker], quotes: [Quote], picks: Map<Int, Text>) -> Text {
  var lines = List<Text>(), open = List<Int>()
  for i, quote in quotes {
    depth = quote.voices.size
    introduced = open.common_prefix(quote.voices).size
    if i > 0 { lines.extend(gap(quotes[i - 1], quote, introduced, picks)) }

    for level in introduced..depth {
      message = quote.voices[level]
      lines.push(marker(level) + attribution(thread, message, speakers[message]))
    }

    if introduced < depth { open = copy quote.voices }
    width = max(page_width - marker(depth).size, min_text_width)
    lines.extend(rows.write(thread.passages[quote.passage].words, marker(depth), width))
    if not picks[quote.passage].is_blank() {
      lines.push("")
      lines.push(picks[quote.passage].trim_end())
    }
  }

  lines.map(line => "{line}\n").join("")
}

fn marker(depth: Int) -> Text { "> ".repeat(depth) }

// Two passages of one message mustn't seem to follow each other if something was left out.
fn gap(above: Quote, below: Quote, introduced: Int, picks: Map<Int, Text>) -> List<Text> {
  if not picks[above.passage].is_blank() { return [""] }
  shared = marker(min(min(above.voices.size, below.voices.size), introduced))
  is_skipping = above.voices == below.voices and below.passage != above.passage + 1
  if is_skipping {
    [shared.trim_end(), "{shared}[...]", shared.trim_end()]
  } else {
    [shared.trim_end()]
  }
}

fn attribution(thread: Thread, message: Int, speaker: Speaker) -> Text {
  name = match speaker.name {
    some(name) => if speaker.basis.is_doubtful { "{name} (presumably)" } else { name }
    none => "{credit.nobody} (unattributed)"
  }

  if thread.messages[message].stamp is some(stamp) {
    "On {stamp.written}, {name} wrote:"
  } else {
    "{name} wrote:"
  }
}
