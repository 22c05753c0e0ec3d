import ./attributions
import ./markers

// Returns the lines that are still someone's speech.
fn kept(body: Str) -> Text {
  var lines = markers.read(body)
  attributions.mark(edit lines)
  mark(edit lines, ["Ann"])
  lines.filter(line => line.is_speech()).map(line => copy line.text).join("|")
}

test "a signature ends where its speaker does" {
  expect kept("> a\n> -- \n> Ann Lee\n>\n> Example Corp\nb\n--\n2.44.0") == "a|b"
  expect kept("b\n-- \nBo\n\nOn 3 March 2026, Ann wrote:\n> a") == "b|a"
}

test "a long text under two dashes isn't a signature" {
  expect kept("--\na\nb\nc\nd\ne") == "--|a|b|c|d|e"
}

test "sign-offs and footers go" {
  expect kept("a\n\nThanks,\nBo Chen") == "a"
  expect kept("a\n\nBest regards,\n\n\tBo") == "a"
  expect kept("a\n\n-Ann") == "a"
  expect kept("a\n\nSent from my phone") == "a"
  expect kept("a\n__________\ndev mailing list\ndev@example.org") == "a"
}

test "words that only resemble a sign-off stay" {
  expect kept("Thanks,\nthat fixed it.") == "Thanks,|that fixed it."
  expect kept("Thanks!\n\nApplied.") == "Thanks!|Applied."
  expect kept("Agreed") == "Agreed"
  expect kept("Ann,\n\nplease look") == "Ann,|please look"
}

test "a mark that something was cut isn't speech" {
  expect kept("> a\n[...]\n> b\n<snip>\n> c\n...\n> d") == "a|b|c|d"
  expect kept("a\n...\nb") == "a|...|b"
}
