import ../testing/helpers { turns_of }

test parts_of {
  "\tret  = a->b;", false  => ["ret", "=", "a->b;"]
  "it’s\u{a0}“so”", false  => ["it's", "\"so\""]
  "a > b >> c >= d", false => ["a", "b", "c", ">=", "d"]
  "a > b >> c >= d", true  => ["a", ">", "b", ">>", "c", ">=", "d"]
  "[...]", false           => []
  "[...]", true            => []
  "Wait...", false         => ["Wait..."]
  "No.", false             => ["No."]
}

test "a line with a sign is folded though it's code in one copy and prose in the other" {
  command = "echo 1 > /proc/sys/vm/drop_caches"
  from_bo = "From: Bo\n\nAnn wrote:\n> Run this first.\n>\n> {command}\n\nWhy?"
  expect turns_of(["From: Ann\n\nRun this first.\n\n    {command}", from_bo])
    == ["Ann: Run this first.\n\n    {command}", "Bo, answering Ann: Why?"]
  expect turns_of([
    "From: Ann\n\nRun this first.\n\n{command}",
    from_bo.replace("> echo", ">     echo"),
  ]) == ["Ann: Run this first.\n\n{command}", "Bo, answering Ann: Why?"]
}

test "the wrapped end of a line of code goes back to it, with its sign" {
  (start, end) = ("\tif (cache_lookup_or_insert(table, key, flags) == 0 &&", "size > limit)")
  expect turns_of([
    "From: Ann\n\n{start} {end}",
    "From: Bo\n\nAnn wrote:\n> {start}\n{end}\n\nWhy?",
  ]) == ["Ann: {start} {end}", "Bo, answering Ann: Why?"]
}
