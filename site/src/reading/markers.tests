fn depths_and_texts(body: Str) -> List<(Int, Text)> {
  read(body).map(line => (Int(line.depth), copy line.text))
}

test "markers are counted however they're spaced" {
  expect depths_and_texts("a\n> b\n>> c\n> > > d\n>> > >> e\n >  > f")
    == [(0, "a"), (1, "b"), (2, "c"), (3, "d"), (5, "e"), (2, "f")]
}

test "a marker takes one space, and leaves the indent" {
  expect depths_and_texts("> \tint a;\n>     b  =  1;  \n>\tc();")
    == [(1, "\tint a;"), (1, "    b  =  1;  "), (1, "\tc();")]
}

test "where a program quotes with a bare sign, the space is the writer's" {
  expect depths_and_texts(">-old\n>+new\n> same") == [(1, "-old"), (1, "+new"), (1, " same")]
}

test "a sign in code isn't a marker" {
  expect depths_and_texts("> \t\t>> PAGE_SHIFT;") == [(1, "\t\t>> PAGE_SHIFT;")]
  expect depths_and_texts("> >= 0 is fine") == [(1, ">= 0 is fine")]
  expect depths_and_texts("> ```\n> >>> 1 + 1\n> ```")[1] == (1, ">>> 1 + 1")
  expect depths_and_texts("@@ -1 +1 @@\n > quoted in a file")[1] == (0, " > quoted in a file")
}

test "an mbox's escaped From isn't a quotation" {
  expect depths_and_texts("> a\n> b\n>From here on") == [(1, "a"), (1, "b"), (0, "From here on")]
}

test "any text is read without losing a byte" (body: Text) {
  expect read(body).map(line => line.raw()) == body.lines().map(raw => "{raw}")
}

test "signs beyond the deepest layer are kept as text" {
  expect depths_and_texts("{">".repeat(20_000)} a") == [(200, "{">".repeat(19_800)} a")]
}
