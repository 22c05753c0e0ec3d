// A mail program wraps a quoted line, and the rest of it loses its markers.
import random
import ../testing/emails { spill_end, spill_original, spill_reply, spill_start }
import ../testing/helpers { quote, turns_of }

test "a long spill goes back to its quotation, whichever email was pasted first" {
  expect turns_of(each([spill_original, spill_reply], [spill_reply, spill_original]))
    == ["Ann Lee: {spill_start} {spill_end}", "Bo Chen, answering Ann Lee: Fine by me."]
}

test "with no other copy, a long spill is left alone" {
  expect turns_of([spill_reply])
    == ["Ann Lee: {spill_start}", "Bo Chen, answering Ann Lee: {spill_end}\n\nFine by me."]
}

type WordCount = Int where 10 <= it <= 60
type RowSize = Int where 1 <= it <= 20

// One long line of Ann's, which Bo's program wraps after every `row_size` words, and he answers.
data Point { size: WordCount, row_size: RowSize, is_code: Bool, leaves_gap: Bool }
type Points = List<Point> where 1 <= it.size <= 3

// Which email has Ann's lines whole, and which have them wrapped.
type Whole = ann | di | ann_and_di
type Wrapped = bo | cy | bo_and_cy

fn Point.words(self, number: Int) -> List<Text> {
  var words = List.filled_by(@size, at => "p{number}w{at}")
  if @is_code { words[0] = "\t{words[0]}" }
  words[@size - 1].add(if @is_code { ");" } else { "." })
  words
}

test "wherever a line is wrapped, its words are shown once and as their writer's" (
  points: Points,
  whole: Whole,
  wrapped: Wrapped,
  is_named: Bool,
  seed: u32,
) {
  ann_wrote = "On 2 March 2026 10:10, Ann wrote:\n"
  var by_ann = "", by_bo = if is_named { copy ann_wrote } else { "" }, expected = List<Text>()
  for number, point in points {
    words = point.words(number)
    answer = "That is fine by me, as far as point {number} goes."
    rows = words.chunks(point.row_size).list().map(row => row.join(" "))
    by_ann.add("{words.join(" ")}\n\n")
    by_bo.add("> {rows.join("\n")}\n{if point.leaves_gap { "\n" } else { "" }}{answer}\n\n")
    expected.extend(["Ann: {words.join(" ")}", "Bo, answering Ann: {answer}"])
  }

  var pastes = List<Text>()
  if whole != :di { pastes.push("From: Ann\n\n{by_ann}") }
  if whole != :ann { pastes.push("From: Di\n\n{ann_wrote}{quote(by_ann)}") }
  if wrapped != :cy { pastes.push("From: Bo\n\n{by_bo}") }
  if wrapped != :bo { pastes.push("From: Cy\n\nBo wrote:\n{quote(by_bo)}") }
  var rng = random.new(seed)
  rng.shuffle(edit pastes)
  expect turns_of(pastes) == expected
}

fn last_turn(texts: List<Text>) -> Text { copy turns_of(texts).last() else "" }

test "an answer stays an answer unless all of its line carries straight on" {
  quoted = "From: Bo\n\nAnn Lee wrote:\n> {spill_start}\n"
  for answer in ["boards have no reset line? Mine does.", "so they leak it at every probe."] {
    expect last_turn([spill_original, "{quoted}{answer}"]) == "Bo, answering Ann Lee: {answer}"
  }

  expect last_turn([spill_original, "{quoted}\n{spill_end}"])
    == "Bo, answering Ann Lee: {spill_end}"
  expect turns_of(["From: Ann Lee\n\n{spill_start}\n\nWhy?", "{quoted}Why?"])
    == ["Ann Lee: {spill_start}", "Bo, answering Ann Lee: Why?", "Ann Lee: Why?"]
}

test "someone else's words, or a copy with the same break, show nothing" {
  expect turns_of([spill_reply, "From: Cy\n\nOdd. {spill_end}"])
    .any(turn => turn.contains("Lee: {spill_end}"))
  again = "From: Cy\n\nBo Chen wrote:\n{quote(spill_reply.cut_text("\n\n").1 else "")}"
  expect turns_of([spill_reply, again]) == turns_of([spill_reply])
}

test "what a reviewer proposed stays the reviewer's, though the patch's next version has it" {
  patch = "{spill_start} {spill_end}\n\nSigned-off-by: Ann\nAcked-by: Bo\n---\n+\tput(a, b);\n+\tcheck(p);"
  v2 = "From: Ann\nDate: 3 Mar 2026 09:00 +0000\n\n{patch}"
  review = "From: Bo\n\nOn 2 March 2026 10:10, Ann wrote:\n> {spill_start} {spill_end}\n>\n"
    + "> Signed-off-by: Ann\nAcked-by: Bo\n\n> +\tput(a, b);\n+\tcheck(p);"
  expect turns_of([v2, review]).filter(turn => turn.starts_with("Bo"))
    == ["Bo, answering Ann: Acked-by: Bo", "Bo, answering Ann: +\tcheck(p);"]
}

test "two copies that were wrapped in different places mend each other" {
  ann_wrote = "On 2 March 2026 10:10, Ann wrote:\n"
  more = "That has been so ever since the driver was merged, and nobody has"
  end = "noticed because those boards are hardly ever probed twice."
  expect turns_of([
    "From: Bo\n\n{ann_wrote}> {spill_start}\n{spill_end}\n> {more} {end}",
    "From: Cy\n\n{ann_wrote}> {spill_start} {spill_end}\n> {more}\n{end}",
  ]) == ["Ann: {spill_start} {spill_end} {more} {end}"]
}
