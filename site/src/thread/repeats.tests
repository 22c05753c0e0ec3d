import ./grouping
import ../testing/helpers { read_emails }
import ./layers

const first = "The reader takes no lock at all, so it can race with the writer."
const second = "That means that the entry may be freed while it's still in use."
const ann_wrote = "On 3 March 2026 09:14, Ann wrote:\n"

// Gives the words of each email that will be shown from it, with a "*" after each stray.
fn shown(texts: List<Text>) -> List<Text> {
  emails = read_emails(texts)
  corpus = layers.peel(emails)
  tokens = Tokens(corpus)
  repeats = find(corpus, tokens, grouping.group(emails, corpus, tokens))
  var words = List.filled(emails.size, List<Text>())
  for at, word in corpus.words {
    if repeats.is_shown(at) {
      words[word.spot.line.paste].push(word.text + (if repeats.strays.has(at) { "*" } else { "" }))
    }
  }

  words.map(list => list.join(" "))
}

test "a quotation of a pasted email is shown only from that email" {
  reply = "> The reader takes no lock\n> at all, [...] race with the writer.\nb1\n> {second.replace("'", "’")}\nb2"
  expect shown([reply, "{first}\n\n{second}"]) == ["b1 b2", "{first} {second}"]
}

test "copies that overlap give each word once" {
  expect shown([
    "{ann_wrote}> The reader takes no lock at all, so it can\nb",
    "{ann_wrote}> at all, so it can race with the writer.\nc",
  ]) == ["The reader takes no lock at all, so it can b", "race with the writer. c"]
}

test "a passage that's quoted inline and again in full is shown once" {
  expect shown(["{ann_wrote}> {second}\nb\n> {first}\n> {second}"]) == ["b {first} {second}"]
}

test "a passage that's quoted again at another depth stays with the earlier message" {
  expect shown(["Bo wrote:\n> Ann wrote:\n> > {first}\n> b\nc1\n> {first}\nc2"])
    == ["{first} b c1 c2"]
}

test "a phrase or a line of code that someone really wrote twice is kept twice" {
  expect shown(["{ann_wrote}> Yes.\nb1\n> Yes.\nb2"]) == ["Yes. b1 Yes. b2"]
  ending = ">\n> \tunlock(a);\n> \treturn 0;\n> }\n>\n"
  expect shown([
    "{ann_wrote}> \tone();\n{ending}> \ttwo();\nb",
    "{ann_wrote}> \tthree();\n{ending}> \tfour();\nc",
  ])[1] == "\tthree(); \tunlock(a); \treturn 0; } \tfour(); c"
}

test "words that a quoter changed aren't given to the speaker" {
  changed = "{ann_wrote}> {first} Never.\nb"
  expect shown(["From: Ann\n\n{first} {second}", changed])[1] == "Never.* b"
  expect shown(["{ann_wrote}> {first} {second}\nc", changed])[1] == "Never.* b"
}

test "lines that were cut from the middle of a sentence leave no strays" {
  trimmed = "{ann_wrote}> The reader takes no lock\n> while it's still in use.\nb"
  expect shown(["From: Ann\n\n{first} {second}", trimmed])[1] == "b"
}

test "a nameless copy is joined to one that picks up where it leaves off" {
  expect shown([
    "> {first}\n>\n> \ta  = b ;\nx",
    "{ann_wrote}> \ta  = b ;\n> \tc  = d ;\n> \te  = f ;\ny",
  ]) == ["{first} \ta  = b ; x", "\tc  = d ; \te  = f ; y"]
}
