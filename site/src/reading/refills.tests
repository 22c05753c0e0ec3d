// Some mail programs wrap a quoted paragraph again with its markers, as if they were words.
import random
import ../testing/helpers { Layers, turns_of }

type WordCount = Int where 40 <= it <= 90

// No two words are alike, and none is a sign.
fn invent_words(size: Int, edit rng: random.Rng) -> List<Text> {
  List.filled_by(size, at => "w{at}{"x".repeat(rng.below(6))}")
}

// No line begins with a sign, which would be read as a marker.
fn wrap(words: [Text], width: Int) -> List<Text> {
  var lines = List<Text>()
  for word in words {
    if edit lines.last() is some(last) and (last.size + 1 + word.size <= width or word == ">") {
      last.add(" {word}")
    } else {
      lines.push(word)
    }
  }

  lines
}

// Quotes a paragraph `layers` deep, and then once more by a program that refills it.
fn refill(words: [Text], layers: Int) -> Text {
  quoted = wrap(words, 70).map(line => "{"> ".repeat(layers)}{line}").join(" ")
  wrap(quoted.words().list().map(word => "{word}"), 74).map(line => "> {line}\n").join("")
}

test "a refilled paragraph is read back as it was written" (
  size: WordCount,
  more_layers: Layers,
  seed: u32,
) {
  var rng = random.new(seed), words = invent_words(size, edit rng)
  expect turns_of([refill(words, 1 + more_layers)]) == ["Unattributed: {words.join(" ")}"]
}

test "a refilled paragraph keeps its writer's sign" (
  size: WordCount,
  more_layers: Layers,
  seed: u32,
) {
  var rng = random.new(seed), words = invent_words(size + 30, edit rng)

  // In the last line, a sign could be the marker of one more.
  before = rng.below(size)
  words.insert(before + 1, ">")
  [turn] = turns_of([refill(words, 1 + more_layers)]) else panic("the paragraph was split")
  expected = "Unattributed: {words.join(" ")}"
  if more_layers > 0 {
    expect turn == expected
  } else {
    // The sign is just like a marker, so the markers next to it may be kept too.
    expect turn.replace(" >", "") == expected.replace(" >", "") and turn.count(">") <= 3
    expect turn.contains(" {words[before]} >")
  }
}

test "an answer under a line that had room for it is no refill, whatever signs it has" (
  size: WordCount,
  signs: List<u8>,
  seed: u32,
) {
  var rng = random.new(seed), words = invent_words(size / 3, edit rng)
  for at in signs { words.insert(1 + at % words.size, ">") }
  expect turns_of(["From: Bo\n\nAnn wrote:\n> Is it checked\n{wrap(words, 70).join("\n")}"])
    == ["Ann: Is it checked", "Bo, answering Ann: {words.join(" ")}"]
}
