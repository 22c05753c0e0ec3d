import ./markers

const unfinished = "> > The reader takes no lock at all, so by the time that it looks at the"
const finished = "> > The reader takes no lock at all, so the entry may already be freed."

fn depths(body: Str) -> List<Int> {
  var lines = markers.read(body)
  repair(edit lines)
  lines.map(line => Int(line.depth))
}

test "words that spilled off a long line go back to its depth" {
  expect depths("{unfinished}\n> entry\n> > it may be gone.") == [2, 2, 2]
  expect depths("{unfinished}\nentry.\n\nTrue.") == [2, 2, 0, 0]
  expect depths("{finished}\n> It\n> > then crashes.") == [2, 2, 2]
}

test "a line that was wrapped twice is repaired" {
  expect depths("{unfinished}\nold\n> entry\n> > it may be gone.") == [2, 2, 2, 2]
}

test "a short answer is left alone" {
  expect depths("{finished}\n> No.\n> > It then crashes.") == [2, 1, 2]
  expect depths("{finished}\n> not any more\n> > It then crashes.") == [2, 1, 2]
  expect depths("{unfinished}\n> Why?\n> > entry it may be gone.") == [2, 1, 2]
  expect depths("{unfinished}\n> nit: an entry\n> > entry it may be gone.") == [2, 1, 2]
  expect depths("{unfinished}\n> s/reader/walker/") == [2, 1]
  expect depths("{unfinished}\n> NAK.") == [2, 1]
}

test "nothing spills from a line that had room for it" {
  expect depths("> > it looks at the\n> entry\n> > again") == [2, 1, 2]
}

test "the end of a long line of code is repaired, but not a remark on it" {
  call = "> +\tret = cache_lookup_or_insert(table, key, GFP_KERNEL | __GFP_ZERO,"
  expect depths("{call}\n&entry);\n> +\tif (ret)") == [1, 1, 1]
  expect depths("{call}\ntoo long\n> +\t\t&entry);") == [1, 0, 1]
}

test "a paragraph that was refilled with its markers in it is repaired" {
  body = "> > > The reader takes no lock at all when it walks the bucket, > > so by\n"
    + "> the time that it looks at the entry that it found there, > > that\n> may be gone."
  expect depths(body) == [3, 3, 3]
}

test "an answer that compares two things isn't a refill" {
  expect depths(
    "> Is the limit checked\nOnly if size > limit, which is what the caller has to test."
  ) == [1, 0]
}

test "a hasty answer at the end of a quotation is left alone" {
  expect depths("{unfinished}\n> thanks for that") == [2, 1]
}
