fn fixed(text: Str, line: Int, depth: Depth, role: FixedRole) -> Line {
  fix = LineFix { at: LineId { paste: 7, email: 0, line }, depth, role }
  copy read_all([Paste { id: 7, text }], fixes: [fix])[0].lines[line]
}

test "a correction overrules the stages" {
  line = fixed("a\n-- \nthis matters", 2, 1, :prose)
  expect line.role == :prose and line.depth == 1
}

test "code that looked like a quotation gets its signs back" {
  expect fixed("> >>> 1 + 1", 0, 1, :code).text == ">>> 1 + 1"
}

test "any paste can be read" (lines: List<(u8, Text)>) {
  text = lines.map(((depth, words)) => "{"> ".repeat(depth % 4)}{words}").join("\n")
  _ = read_all([Paste { id: 1, text }])
}

test "a line that's taken out of a refill gets its signs back" {
  paste = "> {"a".repeat(68)} >\n{"b".repeat(60)} > c"
  expect fixed(paste, 1, 1, :prose).damage == :refilled([1])
  expect fixed(paste, 1, 0, :prose).damage is none
}
