// Mangles the example as careless people and programs would, and checks what has to hold
// regardless.
import ../example/example
import ../writing/blocks
import ../writing/reply
import ../testing/helpers { reply_body, text_of, thread_of }

type Mishap =
  | delete(line: u8)
  | repeat(from: u8, to: u8)
  | deepen(line: u8)
  | flatten(line: u8)
  | join(line: u8)
  | insert(line: u8, text: Text)
  | insert_stock(line: u8, choice: u8)

const stock: List<Text> = [
  "",
  "...",
  "[...]",
  "> ...",
  "-- ",
  "> -- ",
  "```",
  "He said:",
  "> He said:",
  "Ann wrote:",
  "> >",
  "\u{a0}",
  "a > b",
  "From: Ann",
  "Date: today",
  "Sent: today",
  "-----Original Message-----",
  "> \t}",
  "Thanks,",
  "Wei",
]

// Repeating a line and joining the two doubles it, which would soon make gigabytes.
const max_joined_size = 2000

fn mangle(text: Str, mishaps: [Mishap]) -> Text {
  var lines = text.lines().map(line => "{line}")
  for mishap in mishaps {
    size = lines.size
    if size < 2 { break }
    match mishap {
      :delete(line) => _ = lines.remove(line % size)
      :repeat(from, to) => lines.insert(to % size, copy lines[from % size])
      :deepen(line) => lines[line % size] = "> {lines[line % size]}"
      :flatten(line) => lines[line % size] = lines[line % size].trim_prefix("> ")
      :join(line) => {
        at = line % (size - 1)
        if lines[at].size + lines[at + 1].size > max_joined_size { continue }
        next = lines.remove(at + 1)
        lines[at].add(" {next}")
      }
      :insert(line, extra) => lines.insert(line % size, copy extra)
      :insert_stock(line, choice) => lines.insert(line % size, copy stock[choice % stock.size])
    }
  }

  lines.join("\n")
}

// Leaves out spaces and punctuation, which a repeat may have differently.
fn letters(text: Str) -> List<u8> {
  text.replace("snip", "").bytes.filter(byte => byte is 'a'..='z' | 'A'..='Z' | '0'..='9')
}

test "however an email is mangled, no word is lost or made up" (
  one: List<Mishap>,
  other: List<Mishap>,
) {
  [argument, side_reply] = example.pastes() else panic("the example has two emails")
  untangled = thread_of([mangle(argument, one), mangle(argument, other), mangle(side_reply, one)])

  for passage in untangled.passages {
    for word in passage.words {
      line = untangled.emails[untangled.email_of(word.spot.line) else -1].lines[word.spot.line.line]
      expect if word.is_code { line.text == word.text } else { line.text.contains(word.text) }
    }
  }

  shown = untangled.passages.map(passage => letters(text_of(passage)))
  for number, email in untangled.emails {
    for at, line in email.lines {
      if line.role != :prose or line.damage is not none { continue }
      for i, word in line.text.words().list() {
        expect shown[untangled.traces[number][at].passages[i]].contains(letters(word))
      }
    }
  }

  // Whatever came of it can be drawn and quoted.
  var picks = Map<Int, reply.Choice>()
  for passage in 0..untangled.passages.size { picks[passage] = reply.Choice {} }
  expect reply_body(untangled, picks).is_empty() == picks.is_empty()
  for passage in untangled.passages { expect not blocks.blocks(passage.words).is_empty() }
}
