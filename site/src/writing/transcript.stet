// Writes the whole conversation as plain text.
import ../thread/conversation { Turn }
import ../thread/speakers { Speaker }
import ../thread/thread { Thread }
import ./rows

const text_width = 72

// Code isn't indented, so that it can be copied out as it is.
pub fn write(thread: Thread, speakers: [Speaker], turns: [Turn]) -> Text {
  var lines = List<Text>()
  for turn in turns {
    if not lines.is_empty() { lines.push("") }
    if turn.level == 0 and not lines.is_empty() { lines.extend(["=".repeat(text_width), ""]) }
    lines.push("[{heading(thread, speakers, turn)}]")
    lines.extend(rows.write(thread.passages[turn.passage].words, text_width))
  }

  lines.map(line => "{line}\n").join("")
}

fn heading(thread: Thread, speakers: [Speaker], turn: Turn) -> Text {
  name = speakers[thread.passages[turn.passage].message].label()
  under = turn.under else return name
  "{name}, {turn.relation(thread)} {speakers[thread.passages[under].message].label()}"
}
