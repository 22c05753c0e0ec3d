import ../testing/helpers { read_emails }

// Gives each layer's name and fragments. A fragment starts with the word that it follows, if any.
fn outline(text: Text) -> List<Text> {
  corpus = peel(read_emails([text]))
  corpus.layers.map(layer => {
    fragments = layer.fragments.map(at => {
      fragment = corpus.fragments[at]
      words = corpus.words[fragment.start..fragment.end].map(word => copy word.text).join(" ")
      if fragment.follows is some(word) { "({corpus.words[word].text}) {words}" } else { words }
    })

    "{layer.credit?.person.label() else "?"}: {fragments.join(" / ")}"
  })
}

test "inline answers split a layer into fragments" {
  expect outline(
    "From: Cy\n\nBo wrote:\n> Ann wrote:\n> > a1\n> b1\n> > a2\n>\n> b2\n>\n> b3\n\nc1"
  ) == ["Cy: (b3) c1", "Bo: (a1) b1 / (a2) b2 b3", "Ann: a1 / a2"]
}

test "a second attribution starts a new layer, and a depth without one is nameless" {
  expect outline("Ann wrote:\n> > z\n> a\nc1\nBo wrote:\n> b\nc2")
    == ["?: (a) c1 / (b) c2", "Ann: (z) a", "?: z", "Bo: b"]
}

test "what a sentence cites isn't given to the person being answered" {
  expect outline("Ann wrote:\n> a1\nThe manual says:\n> m\nSee?\n> a2")
    == ["?: (a1) The manual says: / (m) See?", "Ann: a1 / a2", "?: (says:) m"]
}

test "a line of code is one word, and a refill's stray markers are none" {
  (a, b) = ("a".repeat(66), "b".repeat(66))
  corpus = peel(read_emails(["> \tif (a)  \n\n> > {a} > two\n> {b} > four"]))
  expect corpus.words.map(word => copy word.text) == ["\tif (a)  ", a, "two", b, "four"]
}
