import ../testing/arguments { Habits, invent, words_in }
import ../thread/conversation
import ../testing/helpers { speakers_of, thread_of }

fn transcript(texts: List<Text>) -> Text {
  untangled = thread_of(texts)
  write(untangled, speakers_of(untangled), conversation.arrange(untangled))
}

test "a transcript names each speaker, and rules off each exchange" {
  expect transcript(["From: Bo\n\n> One.\n\nb1\n>   x();\n\nb2"]).lines() == [
    "[Unattributed]",
    "One.",
    "",
    "[Bo, answering Unattributed]",
    "b1",
    "",
    "=".repeat(72),
    "",
    "[Unattributed]",
    "  x();",
    "",
    "[Bo, answering Unattributed]",
    "b2",
  ]
}

test "a transcript has the conversation's words, once and in order" (seed: u32, habits: Habits) {
  texts = invent(seed, 2 + seed % 7, habits).map(email => copy email.text)
  untangled = thread_of(texts)
  expect words_in(transcript(texts)) == conversation.arrange(untangled).flat_map(turn => {
    untangled.passages[turn.passage].words.flat_map(word => words_in(word.text))
  })
}
