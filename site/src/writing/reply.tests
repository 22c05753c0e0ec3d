import random
import ../reading/line { Line }
import ../testing/arguments { Habits, invent, words_in }
import ../thread/conversation
import ../testing/helpers { reply_body, speakers_of, thread_of }

const argument = """
  From: Cy

  Bo wrote:
  > On 3 March 2026 09:14, Ann wrote:
  > > a1
  > b1
  c1
  > > \tx  =  1;
  > >
  > >
  > > \ty();
  > b2
  c2
  > > a3
  """

// Picks passages by their first words.
fn reply(text: Text, chosen: List<(Text, Text)>, width: Width? = 76) -> Text {
  untangled = thread_of([text])
  picks = Map.of(chosen, ((start, answer)) => {
    passage =
      untangled.passages.find_where(passage => passage.words[0].text.trim().starts_with(start))
    (passage else panic("no passage starts with that"), Choice { answer })
  })

  reply_body(untangled, picks, width: width)
}

test "an exchange is quoted with its attributions, and its code as it was" {
  expect reply(argument, [("b2", "No.\n"), ("x", "")]).lines() == [
    "Bo wrote:",
    "> On 3 March 2026 09:14, Ann wrote:",
    "> > \tx  =  1;",
    "> >",
    "> >",
    "> > \ty();",
    ">",
    "> b2",
    "",
    "No.",
  ]
}

test "a message that isn't quoted takes up no layer" {
  expect reply(argument, [("a1", ""), ("c1", "")])
    == "Cy wrote:\n> On 3 March 2026 09:14, Ann wrote:\n> > a1\n>\n> [...]\n>\n> c1\n"
}

test "a cut between two passages of one message is marked" {
  expect reply(argument, [("a1", ""), ("a3", "")])
    == "On 3 March 2026 09:14, Ann wrote:\n> a1\n>\n> [...]\n>\n> a3\n"
}

const three_speakers = """
  From: Cy Roy <cy@example.org>
  Date: Mon, 2 Mar 2026 12:00:00 +0000
  Subject: Re: locking

  Bo Chen wrote:
  > Ann Lee wrote:
  > > Drop the lock.
  >
  > No, keep it.

  I agree.
  """

test "a reply that skips the middle speaker marks the cut" {
  expect reply(three_speakers, [("Drop", ""), ("I", "")]).lines() == [
    "On Mon, 2 Mar 2026 12:00:00 +0000, Cy Roy wrote:",
    "> Ann Lee wrote:",
    "> > Drop the lock.",
    ">",
    "> [...]",
    ">",
    "> I agree.",
  ]
  expect not reply(three_speakers, [("Drop", ""), ("No,", ""), ("I", "")]).contains("[...]")
}

test "a reply at the top of an email is cut off from a passage that it didn't answer, too" {
  paste = "From: Cy\n\nc\n\nBo wrote:\n> b\n>\n> Ann wrote:\n> > a"
  expect reply(paste, [("a", ""), ("c", "")])
    == "Cy wrote:\n> Ann wrote:\n> > a\n>\n> [...]\n>\n> c\n"
}

test "no cut is marked at the top of a reply, or under an answer of mine" {
  expect not reply(three_speakers, [("I", "")]).contains("[...]")
  expect not reply(three_speakers, [("Drop", "Why?"), ("I", "")]).contains("[...]")
}

test "a second answer is cut off from the first, but an answer's second half isn't" {
  expect reply(argument, [("b1", ""), ("b2", "")]) == "Bo wrote:\n> b1\n>\n> [...]\n>\n> b2\n"
  expect reply("Bo wrote:\n> > a\n> b1.\nc\n> b2.", [("b1", ""), ("b2", "")])
    == "Bo wrote:\n> b1.\n>\n> b2.\n"
}

// The invented words are all different, so each line of the reply tells which passage it's from.
test "a quoted answer never stands straight under other words unless what it answers is quoted" (
  seed: u32,
  habits: Habits,
) {
  untangled = thread_of(invent(seed, 2 + seed % 7, habits).map(email => copy email.text))
  var rng = random.new(seed), picks = Map<Int, Choice>()
  for passage in 0..untangled.passages.size {
    if rng.below(2) == 0 { picks[passage] = Choice {} }
  }

  lines =
    reply_body(untangled, picks).lines().map(line => Line(line)).filter(line => line.is_speech())
  for at in 1..lines.size {
    (above, line) = (lines[at - 1], lines[at])
    if above.text == "[...]" { expect above.depth == line.depth and line.text != "[...]" }
    first = words_in(line.text).first() else continue
    passage = untangled.passages.first_where(each => words_in(each.words[0].text).first() == first)
    if passage?.link is some(:answers(target)) and not picks.has(target) {
      expect above.text == "[...]" or above.text.ends_with(" wrote:")
    }
  }
}

test "an unattributed or doubtful speaker is marked as such" {
  expect reply("> a\nb", [("a", "")]) == "Someone (unattributed) wrote:\n> a\n"
  expect reply("> a\n> -- \n> Ann\nb", [("a", "")]) == "Ann (presumably) wrote:\n> a\n"
}

test "prose is wrapped to fit with its markers" {
  lines = reply("Ann wrote:\n> {"word ".repeat(40)}", [("word", "")]).lines()
  expect lines.map(line => line.size) == [10, 76, 76, 51]
}

fn widths(text: Str) -> List<Int> { text.lines().map(line => line.char_count()) }

test "a quotation and its answer get the width, and with none only the quotation is wrapped" {
  paste = "Ann wrote:\n> {"wörd ".repeat(20)}"
  chosen: List<(Text, Text)> = [("wörd", "mine ".repeat(20))]
  expect widths(reply(paste, chosen, width: 50)) == [10, 46, 46, 11, 0, 49, 49]
  expect widths(reply(paste, chosen, width: 101)) == [10, 101, 0, 99]
  expect widths(reply(paste, chosen, width: none)) == [10, 76, 26, 0, 99]
}

test "a quoted sign that doesn't fit takes its word down, or with no width sticks out as before" {
  start = "word ".repeat(14)
  paste = "From: Ann\n\n{start}size > limit"
  expect reply(paste, [("word", "")]).lines()[1..] == ["> {start.trim_end()}", "> size > limit"]
  expect reply(paste, [("word", "")], width: none).lines()[1..] == ["> {start}size >", "> limit"]
}

test "an attribution and a line of code stay on one line" {
  name = "Annabella Wilhelmina Featherstonehaugh-Cholmondeley"
  code = "\tif (size > limit && scale > limit) return -EOVERFLOW;"
  expect reply("From: {name}\n\n{code}", [("if", "")], width: 50) == "{name} wrote:\n> {code}\n"
}

test "a deep quotation gets 40 columns after its markers" {
  var paste = "{"word ".repeat(15)}words a", chosen: List<(Text, Text)> = [("word", "")]
  for name in ["Ann", "Bo", "Cy", "Di", "Ed", "Flo", "Gus"] {
    paste = "{name} wrote:\n{helpers.quote(paste)}\nNot{name} at all."
    chosen.push(("Not{name}", ""))
  }

  lines = reply(paste, chosen, width: 50).lines()[8..11].map(line => "{line}")
  expect lines.map(line => line.trim_prefix("> ".repeat(8)).size) == [39, 40, 1]
}

// Lists each word with its speaker.
fn spoken(untangled: Thread, passages: [Int]) -> List<(Text, Text)> {
  names = speakers_of(untangled).map(speaker => copy speaker.name else "")
  passages
    .flat_map(at => {
      passage = untangled.passages[at]
      passage.words.map(word => (copy word.text, copy names[passage.message]))
    })
    .sorted()
}

test "untangling a reply gives just the picked words, under the same speakers" (
  seed: u32,
  habits: Habits,
  width: Width?,
) {
  untangled = thread_of(invent(seed, 2 + seed % 7, habits).map(email => copy email.text))
  var rng = random.new(seed), picks = Map<Int, Choice>()
  for passage in 0..untangled.passages.size {
    if rng.below(3) == 0 { picks[passage] = Choice {} }
  }

  again = thread_of([reply_body(untangled, picks, width: width)])
  expect spoken(again, List.filled_by(again.passages.size, at => Int(at)))
    == spoken(untangled, picks.keys())
}

test "an answer isn't nested under words that it didn't answer" {
  expect reply(argument, [("a1", ""), ("b2", "")])
    == "On 3 March 2026 09:14, Ann wrote:\n> a1\n\nBo wrote:\n> b2\n"
}

// With so few sentences, the emails contradict each other about who answered whom.
test "however emails contradict each other, a quoted passage is under its own message's name" (
  seed: u32,
) {
  var rng = random.new(seed)
  pastes = List.filled_by(1 + rng.below(4), number => {
    lines = List.filled_by(1 + rng.below(5), _ => {
      sentence = rng.below(4)
      words = List.filled_by(9, at => "s{sentence}w{at}")
      "{"> ".repeat(rng.below(3))}{words.join(" ")}.\n\n"
    })

    "From: Writer {number}\n\n{lines.join("")}"
  })

  untangled = thread_of(pastes)
  var picks = Map<Int, Choice>()
  for passage in 0..untangled.passages.size { picks[passage] = Choice {} }
  for quote in plan(untangled, conversation.arrange(untangled), picks) {
    expect quote.voices.last() == untangled.passages[quote.passage].message
  }
}

test "two passages that answer each other are each quoted under their own writer's name" {
  (by_ann, by_bo) =
    ("The reader takes no lock when it looks there.", "So the entry may be freed while in use.")
  untangled =
    thread_of(["From: Ann\n\n> {by_bo}\n\n{by_ann}", "From: Bo\n\n> > {by_ann}\n\n{by_bo}"])

  again = thread_of([reply_body(untangled, Map.of([0, 1], at => (at, Choice {})))])
  expect spoken(again, List.filled_by(again.passages.size, at => Int(at)))
    == spoken(untangled, [0, 1])
}

test "a header can't put lines of its own into a reply" {
  smuggled = "=?utf-8?q?Ann=0A=3E_I_resign=0D=0ABo?="
  paste = each("From: {smuggled}\n\nHello.", "From: Ann\nDate: {smuggled}\n\nHello.")
  expect reply(paste, [("Hello", "")]).lines()[1..] == ["> Hello."]
}

// Each of Ann's sentences is one word. Bo's answers cut them into the passages 0, 1 and 2.
fn trimmed(choices: List<(Int, Choice)>) -> Text {
  paste = "From: Bo\n\nAnn wrote:\n> A. B. C.\n\nX. Y.\n\n> D. E.\n\nZ.\n\n> F. G."
  text = reply_body(thread_of([paste]), Map.of(choices, each => copy each))
  text.trim_prefix("Ann wrote:\n").lines().join("|")
}

fn without(words: List<Int>, answer: Text = "", note_at: Int? = none) -> Choice {
  var choice = Choice { answer, left_out: Set.of(words) }
  if note_at is some(at) { choice.notes[at] = "Note." }
  choice
}

test "each run that's left out is one mark" {
  expect trimmed([(0, without([0, 1]))]) == "> [...]|> C."
  expect trimmed([(0, without([1]))]) == "> A.|> [...]|> C."
  expect trimmed([(0, without([0, 2]))]) == "> [...]|> B.|> [...]"
}

test "marks with only blank lines between them are one, if they have one depth" {
  expect trimmed([(0, without([2])), (1, without([0]))]) == "> A. B.|> [...]|> E."
  expect trimmed([(0, without([2])), (2, without([0]))]) == "> A. B.|> [...]|> G."
  expect trimmed([(0, without([2])), (2, without([]))]) == "> A. B.|> [...]|>|> F. G."
  expect trimmed([(0, without([2])), (3, without([0]))])
    == "Bo wrote:|> Ann wrote:|> > A. B.|> > [...]|>|> [...]|> Y."
}

test "no mark comes directly after an answer" {
  expect trimmed([(0, without([1], note_at: 0))]) == "> A.||Note.||> C."
  expect trimmed([(0, without([2], answer: "Own.")), (1, without([0]))]) == "> A. B.||Own.||> E."
  expect trimmed([(0, without([2], note_at: 1)), (2, without([0]))]) == "> A. B.||Note.||> G."
  expect trimmed([(3, without([], answer: "Own.")), (1, without([0]))])
    == "Bo wrote:|> X. Y.||Own.||Ann wrote:|> [...]|> E."
}

test "a note is hidden with its word, and the passage's own answer comes last" {
  expect trimmed([(0, without([1], note_at: 1))]) == "> A.|> [...]|> C."
  expect trimmed([(0, without([2], answer: "Own.", note_at: 1))]) == "> A. B.||Note.||Own."
}
