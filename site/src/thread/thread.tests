import ../testing/helpers { read_emails }
import ./anchors

fn outline(texts: List<Text>) -> List<(Text, Link)> {
  untangle(read_emails(texts)).passages.map(passage => {
    (passage.words.map(word => copy word.text).join(" "), passage.link)
  })
}

test "an answer is linked to the sentence above it, even if only half was quoted" {
  expect outline([
    "From: Ann\n\nIt races. The reader takes no lock at all\nwhen it looks. It's an old bug.",
    "Hello.\n\nAnn wrote:\n> It races. The reader takes no lock at all\n\nIt does.",
  ])
    == [
      ("It races. The reader takes no lock at all when it looks.", :opens),
      ("It's an old bug.", :continues),
      ("Hello.", :opens),
      ("It does.", :answers(0)),
    ]
}

test "an answer to one of two alike remarks goes to the one under the same words" {
  found = outline([
    "From: Bo\n\n> Is it locked?\nYes.\n> Is it tested?\nYes.",
    "Bo wrote:\n> > Is it tested?\n> Yes.\nWhere?",
  ])
  expect found[3] == ("Yes.", :answers(1)) and found[4] == ("Where?", :answers(3))
}

test "trimming doesn't move an answer that a better copy places" {
  found = outline([
    "From: Bo\n\n> One thing.\n>\n> Another.\nThat second thing is wrong, I think.",
    "> > One thing.\n> That second thing is wrong, I think.\nWhy?",
  ])
  expect found[..2]
    == [("One thing. Another.", :opens), ("That second thing is wrong, I think.", :answers(0))]
}

test "a citation is linked to the words that bring it in" {
  expect outline(["The manual says:\n> Never.\nSo no."])
    == [("The manual says:", :opens), ("So no.", :answers(2)), ("Never.", :cited_by(0))]
}

test "a passage knows how often it was quoted, and is found from any copy" {
  text = "The reader takes no lock when it looks."
  thread = untangle(read_emails(["> {text}\nb", text, "> {text}\nc"]))
  passage = thread.passages[0]
  expect passage.times_quoted == 2 and passage.anchor.size == 3
  for spot in passage.anchor { expect anchors.find_passage(thread, [spot]) == 0 }
  expect thread.traces.map(lines => lines[0].is_repeat) == [true, false, true]
}

test "an answer stays with its sentence, even if it's matched through a copy that has it as code" {
  (first, second) = ("The reader takes no lock.", "So the entry may be freed under it.")
  ann_wrote = "On 3 March 2026 09:14, Ann wrote:\n"
  found = outline([
    "{ann_wrote}> {first} {second}\n>\n> That is all that I know so far.",
    "{ann_wrote}> Here is why.\n>\n>     {first} {second}",
    "{ann_wrote}> Here is why.\n>\n> {first}\n\nIt does.",
  ])
  expect found[0].0 == "Here is why. {first}" and found.last() == ("It does.", :answers(0))
}
