import ../testing/helpers { thread_of }

// Gives each turn's words after a dash for each level, and a "!" if it's displaced.
fn outline(texts: List<Text>) -> Text {
  untangled = thread_of(texts)
  arrange(untangled)
    .map(turn => {
      words = untangled.passages[turn.passage].words.map(word => copy word.text).join(" ")
      "{"-".repeat(turn.level)}{words}{if turn.is_displaced { "!" } else { "" }}"
    })
    .join(" ")
}

test "each point is followed by its own answers, and a back-and-forth stays flat" {
  expect outline(["> > > a1\n> > b1\n> c1\nd1\n> > > a2\n> > b2\nd2"])
    == "a1 -b1 -c1 -d1 a2 -b2 -d2"
}

test "the talk is indented where it branches" {
  expect outline(["> > a1\n> b1.\nc1\n> b2.\nc2"]) == "a1 -b1. --c1 -b2. --c2"
}

test "replies at the top of an email are read from the oldest" {
  expect outline(["c\n\nBo wrote:\n> b\n>\n> Ann wrote:\n> > a"]) == "a -b -c"
}

test "an opening remark goes with its writer's first answer" {
  expect outline(["Hello.\n> a1\nb1\n> a2\nb2"]) == "a1 -Hello. -b1 a2 -b2"
}

test "answers that were written out of order aren't reordered" {
  expect outline(["From: Ann\n\nOne.\n\nTwo.", "Ann wrote:\n> Two.\nb1\n> One.\nb2"])
    == "One. Two. -b1 -b2!"
}

test "a citation sits between the words around it" {
  expect outline(["> a1\nThe manual says:\n> m\nb1\n> a2\nb2"])
    == "a1 -The manual says: -m -b1 a2 -b2"
}
