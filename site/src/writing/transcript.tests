import ../testing/arguments { Habits, invent, words_in }
import ../thread/conversation
import ../testing/helpers { read_emails }
import ../thread/speakers
import ../thread/thread

fn transcript(texts: List<Text>) -> Text {
  untangled = thread.untangle(read_emails(texts))
  names = untangled.messages.map(message => speakers.decide(message.evidence, none))
  write(untangled, names, conversation.arrange(untangled))
}

test "a transcript names each speaker, and rules off each exchange" {
  expect transcript(["From: Bo\n\n> One.\n\nb1\n>   x();\n\nb2"]).lines() == [
    "[Unattributed]",
    "One.",
    "",
    "[Bo, answering Unattributed]",
    "b1",
    "",
    "=".repeat(72),
    "",
    "[Unattributed]",
    "  x();",
    "",
    "[Bo, answering Unattributed]",
    "b2",
  ]
}

test "a transcript has the conversation's words, once and in order" (seed: u32, habits: Habits) {
  texts = invent(seed, 2 + seed % 7, habits).map(email => copy email.text)
  untangled = thread.untangle(read_emails(texts))
  expect words_in(transcript(texts)) == conversation.arrange(untangled).flat_map(turn => {
    untangled.passages[turn.passage].words.flat_map(word => words_in(word.text))
  })
}
