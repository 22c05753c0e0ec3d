// Helpers for the tests that don't open the page.
import random
import ../reading/email { Email, Paste }
import ../reading/envelope
import ../reading/mailbox { Mailbox }
import ../thread/conversation
import ../thread/speakers { Speaker }
import ../thread/thread { Passage, Thread }
import ../writing/header { Edits, Header }
import ../writing/reply { Choice }
import ../writing/rows
import ../writing/wrapping { Width }

// How many times a drawn text is quoted.
pub type Layers = Int where 0 <= it <= 2

pub fn quote(text: Str) -> Text { text.lines().map(line => "> {line}\n").join("") }

// Picks at least one of the items, in any order.
pub fn pick<T: Copy>(seed: Int, items: [T]) -> List<T> {
  var rng = random.new(seed), picked = items.list()
  rng.shuffle(edit picked)
  picked.truncate(1 + rng.below(picked.size))
  picked
}

pub fn bodies(text: Str, is_file: Bool = false) -> List<Text> {
  envelope.split(text, is_file: is_file).map(each => copy each.body)
}

// Reads each text as a paste of its own.
pub fn read_emails(texts: [Text]) -> List<Email> {
  email.read_all(List.filled_by(texts.size, i => Paste { id: i, text: texts[i], is_file: false }))
}

pub fn thread_of(texts: [Text]) -> Thread { thread.untangle(read_emails(texts)) }

// Gives the text of each line of code.
pub fn code_of(texts: [Text]) -> List<Text> { code_in(thread_of(texts).emails) }

pub fn code_in(emails: [Email]) -> List<Text> {
  emails.flat_map(each => each.lines.filter(line => line.role == :code).map(line => copy line.text))
}

// Gives each message's speaker, when the reader has corrected none.
pub fn speakers_of(untangled: Thread) -> List<Speaker> { untangled.speakers(Map()) }

pub fn text_of(passage: Passage) -> Text { passage.words.map(word => copy word.text).join(" ") }

// Gives the name over each passage that has these words, in alphabetical order.
pub fn names_over(words: Str, texts: List<Text>) -> List<Text> {
  untangled = thread_of(texts)
  names = speakers_of(untangled)
  untangled.passages
    .filter(passage => text_of(passage).contains(words))
    .map(passage => names[passage.message].label())
    .sorted()
}

// Gives each turn of the conversation, as in "Bo, answering Ann: Yes.", with its line breaks.
pub fn turns_of(texts: List<Text>) -> List<Text> { turns_in(read_emails(texts)) }

pub fn turns_in(emails: List<Email>) -> List<Text> {
  untangled = thread.untangle(emails)
  cast = speakers_of(untangled)
  names = untangled.passages.map(passage => cast[passage.message].label())
  conversation.arrange(untangled).map(turn => {
    relation = turn.under.map(under => ", {turn.relation(untangled)} {names[under]}") else ""
    lines = rows.write(untangled.passages[turn.passage].words, Int.max_value())
    "{names[turn.passage]}{relation}: {lines.join("\n")}"
  })
}

// Writes the body of a reply that quotes these passages.
pub fn reply_body(untangled: Thread, picks: Map<Int, Choice>, width: Width? = 76) -> Text {
  quotes = reply.plan(untangled, conversation.arrange(untangled), picks)
  reply.write(untangled, speakers_of(untangled), quotes, picks, width)
}

const me = Mailbox("Me", "Me@x.org")

// Works out the header of a reply to an email that has these fields.
pub fn reply_header(fields: Str, edits: Edits = Edits {}, sender: Mailbox = me) -> Header {
  Header(sender, read_emails(["{fields}\n\nHello."])[0].envelope, [], edits)
}
