// Invents arguments by email, in which every word tells who wrote it and when, so that a test can
// check what the untangler makes of them. "m3w17" is the eighteenth word of the fourth message.
import random

pub const people: List<Text> = ["Ann Lee", "Bo Chen", "Cy Roy"]

// A paragraph of an email, which quoters keep or drop whole. An attribution is one too.
pub data Block { depth: Int, lines: List<Text>, is_speech: Bool = true }

// `answers` pairs the first word of each inline answer with the last word above it.
pub data Invented { writer: Text, blocks: List<Block>, answers: List<(Text, Text)>, text: Text }

// How badly the people in an argument treat what they quote.
pub data Habits { rewraps: Bool, drops_attributions: Bool, drops_headers: Bool }

type Writer { rng: random.Rng, message: Int = 0, word: Int = 0 }

pub fn invent(seed: Int, size: Int, habits: Habits) -> List<Invented> {
  var writer = Writer { rng: random.new(seed) }, emails = List<Invented>()
  for message in 0..size {
    (writer.message, writer.word) = (message, 0)
    var answers = List<(Text, Text)>()
    blocks = if message == 0 {
      List.filled_by(2 + writer.rng.below(4), _ => writer.paragraph())
    } else {
      parent = if writer.is_one_in(3) { writer.rng.below(message) } else { message - 1 }
      writer.reply(emails[parent], parent, habits, edit answers)
    }

    name = people[writer.rng.below(people.size)]
    header = if habits.drops_headers and writer.is_one_in(2) {
      ""
    } else {
      "From: {name}\nDate: {date(message)}\n\n"
    }

    body = blocks.map(block => render(block, habits.rewraps and writer.is_one_in(2))).join("\n")
    emails.push(Invented { writer: name, blocks, answers, text: "{header}{body}\n-- \n{name}\n" })
  }

  emails
}

fn date(message: Int) -> Text {
  "3 Mar 2026 {10 + message / 29}:{(message % 29).zero_pad(2)} +0000"
}

fn Writer.is_one_in(edit self, chances: Int) -> Bool { @rng.below(chances) == 0 }

fn Writer.next_word(edit self) -> Text {
  @word += 1
  "m{@message}w{@word - 1}"
}

fn Writer.paragraph(edit self) -> Block {
  if @is_one_in(4) {
    lines = List.filled_by(1 + @rng.below(3), _ => {
      "\t{" ".repeat(@rng.below(5))}{@next_word()}  = {@next_word()} ;{" ".repeat(@rng.below(2))}"
    })

    return Block { depth: 0, lines }
  }

  var lines: List<Text> = [@next_word()]
  for _ in 0..6 + @rng.below(30) {
    word = @next_word()
    edit last = lines[lines.size - 1]
    if last.size + 1 + word.size <= 72 { last.add(" {word}") } else { lines.push(word) }
  }

  lines[lines.size - 1].add(".")
  Block { depth: 0, lines }
}

fn Writer.reply(
  edit self,
  parent: Invented,
  number: Int,
  habits: Habits,
  edit answers: List<(Text, Text)>,
) -> List<Block> {
  var blocks = List<Block>()
  is_top_post = @is_one_in(4)
  if is_top_post { blocks.push(@paragraph()) }
  if not (habits.drops_attributions and @is_one_in(3)) {
    blocks.push(Block {
      depth: 0,
      lines: ["On {date(number)}, {parent.writer} wrote:"],
      is_speech: false,
    })
  }

  for block in parent.blocks {
    if block.is_speech and @is_one_in(4) { continue }
    blocks.push(Block { ..block, depth: block.depth + 1 })
    if block.is_speech and not is_top_post and @is_one_in(3) {
      answer = @paragraph()
      answers.push(
        (words_in(answer.lines.join(" "))[0], words_in(block.lines.join(" ")).reversed()[0])
      )
      blocks.push(answer)
    }
  }

  if @word == 0 { blocks.insert(0, @paragraph()) }
  blocks
}

// A program that rewraps puts the end of a long quoted line on a new one, with no markers.
fn render(block: Block, rewraps: Bool) -> Text {
  marker = "> ".repeat(block.depth)
  block.lines
    .map(line => {
      is_too_long = rewraps and block.is_speech and block.depth > 0 and marker.size + line.size > 76
      if is_too_long and line.cut_last(' ') is (start, some(end)) {
        "{marker}{start}\n{end}\n"
      } else {
        "{marker}{line}\n"
      }
    })
    .join("")
}

// Returns the invented words in a text.
pub fn words_in(text: Str) -> List<Text> {
  text.words().list().filter(word => word.starts_with("m")).map(word => "{word.trim_suffix(".")}")
}

pub fn message_of(word: Str) -> Int {
  word[1..].cut('w').0.to_int() else panic("not an invented word")
}
