// Holds the whole untangler to its rules, on invented arguments whose truth is known.
import ../testing/arguments { Habits, invent, message_of, words_in }
import ./conversation
import ../testing/helpers { pick, speakers_of, thread_of }
import ./thread { Thread }

// One word of the conversation, as a reader sees it.
data Shown { word: Text, speaker: Text?, passage: Int }

fn read_back(untangled: Thread) -> List<Shown> {
  names = speakers_of(untangled)
  conversation.arrange(untangled).flat_map(turn => {
    speaker = names[untangled.passages[turn.passage].message].name
    untangled.passages[turn.passage].words
      .flat_map(word => words_in(word.text))
      .map(word => Shown { word, speaker, passage: turn.passage })
  })
}

test "every word is shown once and in order, under its writer or nobody" (
  seed: u32,
  habits: Habits,
) {
  argument = invent(seed, 2 + seed % 9, habits)
  pasted = pick(seed, argument)
  shown = read_back(thread_of(pasted.map(email => copy email.text)))

  expected = Set.of(pasted.flat_map(email => words_in(email.text))).keys()
  expect shown.map(each => copy each.word).sorted() == expected.sorted()

  for each in shown {
    expect each.speaker is none or each.speaker == argument[message_of(each.word)].writer
    if not habits.drops_attributions { expect each.speaker is not none }
  }

  var positions = Map<Text, Int>()
  for position, each in shown { positions[each.word] = position }
  for email in pasted {
    for _, words in words_in(email.text).group_by(word => message_of(word)) {
      expect words.map(word => positions[word]).is_sorted()
    }
  }
}

test "every line of code is shown exactly as its writer spaced it" (seed: u32, habits: Habits) {
  argument = invent(seed, 2 + seed % 9, habits)
  pasted = pick(seed, argument)
  untangled = thread_of(pasted.map(email => copy email.text))

  written = pasted.flat_map(email => email.blocks.flat_map(block => copy block.lines))
  shown = untangled.passages.flat_map(passage => passage.words.filter(word => word.is_code))
  expect shown.map(word => copy word.text).sorted()
    == Set.of(written.filter(line => line.starts_with("\t"))).keys().sorted()
}

test "every pasted answer is linked to the words it was written under" (seed: u32, habits: Habits) {
  pasted = pick(seed, invent(seed, 2 + seed % 9, habits))
  untangled = thread_of(pasted.map(email => copy email.text))
  shown = read_back(untangled)
  passage_of = Map.of(shown, each => (copy each.word, each.passage))

  for (answer, above) in pasted.flat_map(email => copy email.answers) {
    expect untangled.passages[passage_of[answer]].link == :answers(passage_of[above])
    expect shown.last_where(each => each.passage == passage_of[above])?.word == above
  }
}
