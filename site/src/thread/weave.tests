import ./grouping
import ../testing/helpers { read_emails }
import ./layers
import ./tokens { Tokens }

// Weaves copies of one message of Ann's, with a "¶" wherever the words don't run on.
fn woven(copies: List<Text>) -> Text {
  emails = read_emails(copies.map(text => "On 3 March 2026 09:14, Ann wrote:\n{text}"))
  corpus = layers.peel(emails)
  tokens = Tokens(corpus)
  found = repeats.find(corpus, tokens, grouping.group(emails, corpus, tokens))
  quoted = tokens.layers_by_authority(corpus).filter(layer => corpus.layers[layer].depth == 1)
  shown = found.shown_words(corpus, quoted)
  weave(corpus, found, quoted, shown)
    .map(placed => "{if placed.word.opening == :space { " " } else { "¶" }}{placed.word.text}")
    .join("")
}

test "a sentence is joined up from its halves, whichever is longer" {
  expect woven(["> c d e f g h i j", "> a b c d e f"]) == "¶a b c d e f g h i j"
  expect woven(["> e f g h i j", "> a b c d e f g h"]) == "¶a b c d e f g h i j"
}

test "a third copy settles the order of two others" {
  copies: List<Text> = [
    "> a a2 a3 a4 a5 a6\n>\n> c c2 c3",
    "> a a2 a3 a4 a5 a6\n>\n> b",
    "> b\n>\n> c c2 c3",
  ]
  expect woven(copies) == "¶a a2 a3 a4 a5 a6¶b¶c c2 c3"
}

test "a copy that quotes out of order doesn't reorder a fuller one" {
  expect woven([
    "> a b c d\n>\n> e f g h i",
    "> e f g h i\nx\n> a b c d\ny",
    "> a b c d\n>\n> e f g h i\n>\n> j",
  ]) == "¶a b c d¶e f g h i¶j"
}

test "a copy that has a sentence as one line of code doesn't put other words inside it" {
  expect woven(["> c d e f g h\n>\n> i j k", "> a b\n>\n>     c d e f g h"])
    == "¶a b¶c d e f g h¶i j k"
}

test "a sign is kept once where one copy was trimmed next to it" {
  (start, end) =
    ("the lookup that I added can only fail if size", "limit and the table is full too")
  expect woven(
    each(
      ["> {end}\n>\n> a b c d", "> {start} >\n> limit and the table"],
      ["> {start} > {end}\n>\n> a b c d", "> {start} >\n> limit and the table"],
    )
  ) == "¶{start} > {end}¶a b c d"
  expect woven(["> a b c d e f\n>\n> {start}{each("", " >")}", "> only fail if size > {end}"])
    == "¶a b c d e f¶{start} > {end}"
}
