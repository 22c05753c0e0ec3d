import ../reading/email { Email, Paste }
import ../writing/rows
import ../thread/conversation
import ../thread/speakers
import ../thread/thread

// Reads each text as a paste of its own.
pub fn read_emails(texts: [Text]) -> List<Email> {
  email.read_all(List.filled_by(texts.size, i => Paste { id: i, text: texts[i], is_file: false }))
}

// Gives each turn of the conversation, as in "Bo, answering Ann: Yes.", with its line breaks.
pub fn turns_of(texts: List<Text>) -> List<Text> { turns_in(read_emails(texts)) }

pub fn turns_in(emails: List<Email>) -> List<Text> {
  untangled = thread.untangle(emails)
  names = untangled.passages.map(passage => {
    speakers.decide(untangled.messages[passage.message].evidence, none).label()
  })

  conversation.arrange(untangled).map(turn => {
    relation = turn.under.map(under => ", {turn.relation(untangled)} {names[under]}") else ""
    lines = rows.write(untangled.passages[turn.passage].words, Int.max_value())
    "{names[turn.passage]}{relation}: {lines.join("\n")}"
  })
}

pub fn quote(text: Str) -> Text { text.lines().map(line => "> {line}\n").join("") }
