import ../testing/helpers { thread_of }
import ./rows

fn texts(body: Text, left_out: List<Int> = [], answered: List<Int> = []) -> List<Text> {
  words = copy thread_of([body]).passages[0].words
  split(words, Set.of(left_out), Set.of(answered))
    .map(piece => rows.text_of(words[piece.start..piece.end]))
}

test "a piece is a sentence, however it was wrapped, or a line of code" {
  expect texts(
    "Is it safe? It is on some boards, e.g. those\nof v6.1 (I think.) See\n\n\tf(); g();\n\th();"
  )
    == [
      "Is it safe?",
      "It is on some boards, e.g. those of v6.1 (I think.)",
      "See",
      "\tf(); g();",
      "\th();",
    ]
}

test "no piece starts at a sign in the middle of a line" {
  expect texts("How many? >100 of them.") == ["How many? >100 of them."]
}

test "a sentence that's partly left out or answered is split there" {
  expect texts("The reader takes no lock.", answered: [1]) == ["The reader", "takes no lock."]
  expect texts("The reader takes no lock.", left_out: [0, 1]) == ["The reader", "takes no lock."]
}
