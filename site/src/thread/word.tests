import ../testing/helpers { turns_of }

test "a paragraph that was refilled loses the markers in it, and keeps the signs in its words" {
  paste = "> > > The reader takes no lock at all when it walks the bucket, > > so by\n"
    + "> the time that it has seen that e->refs is >= 1, the entry is > >\n> <gone>."
  expect turns_of([paste]) == [
    "Unattributed: The reader takes no lock at all when it walks the bucket, so by the time that it "
      + "has seen that e->refs is >= 1, the entry is <gone>.",
  ]
}

test "a sign in a paragraph that wasn't refilled is a word like any other" {
  expect turns_of(["> Only if size > limit, or > > it."])
    == ["Unattributed: Only if size > limit, or > > it."]
}

test "an answer that compares things twice stays its writer's, with its signs" {
  answer = "Only if size > limit and count > max, as the caller tests."
  expect turns_of(["From: Bo\n\nAnn wrote:\n> Is the limit checked\n{answer}"])
    == ["Ann: Is the limit checked", "Bo, answering Ann: {answer}"]
}

test "a writer's own sign outlasts a refill" {
  paste = "> > > The reader takes no lock at all when it looks at the entry, and\n"
    + "> so > > if size > limit it frees the page that the other one is using\n"
    + "> now, > > which is bad."
  expect turns_of([paste]) == [
    "Unattributed: The reader takes no lock at all when it looks at the entry, and so if size > limit "
      + "it frees the page that the other one is using now, which is bad.",
  ]
}
