import ./helpers { turns_of }

test "a paragraph that was refilled loses the markers in it, and keeps the signs in its words" {
  paste = "> > > The reader takes no lock > > at all, so by\n"
    + "> the time that > > e->refs is >= 1, the\n> entry is > > <gone>."
  expect turns_of([paste]) == [
    "Unattributed: The reader takes no lock at all, so by the time that e->refs is >= 1, the entry is <gone>.",
  ]
}

test "a sign in a paragraph that wasn't refilled is a word like any other" {
  expect turns_of(["> Only if size > limit, or > > it."])
    == ["Unattributed: Only if size > limit, or > > it."]
}
