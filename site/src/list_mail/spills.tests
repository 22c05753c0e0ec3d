// A mail program wraps a quoted line, and the rest of it loses its markers.
import random
import ../thread/helpers { quote, turns_of }

const start = "The probe path leaks the clock if the reset line is missing, and the old"
const rest = "boards have no reset line at all, so they leak it at every probe."

pub const from_ann = "From: Ann Lee\n\n{start} {rest}"
pub const from_bo = "From: Bo Chen\n\nAnn Lee wrote:\n> {start}\n{rest}\n\nFine by me."

test "a long spill goes back to its quotation, whichever email was pasted first" {
  expect turns_of(each([from_ann, from_bo], [from_bo, from_ann]))
    == ["Ann Lee: {start} {rest}", "Bo Chen, answering Ann Lee: Fine by me."]
}

test "with no other copy, a long spill is left alone" {
  expect turns_of([from_bo])
    == ["Ann Lee: {start}", "Bo Chen, answering Ann Lee: {rest}\n\nFine by me."]
}

type WordCount = Int where 10 <= it <= 60
type RowSize = Int where 8 <= it <= 20

// One long line of Ann's, which Bo's program wraps after every `row_size` words, and he answers.
data Point { size: WordCount, row_size: RowSize, is_code: Bool, leaves_gap: Bool }
type Points = List<Point> where 1 <= it.size <= 3

// Which email has Ann's lines whole, and which have them wrapped.
type Whole = ann | di | ann_and_di
type Wrapped = bo | cy | bo_and_cy

fn Point.words(self, number: Int) -> List<Text> {
  var words = List.filled_by(@size, at => "p{number}w{at}")
  if @is_code { words[0] = "\t{words[0]}" }
  words[@size - 1].add(if @is_code { ");" } else { "." })
  words
}

test "wherever a line is wrapped, its words are shown once and as their writer's" (
  points: Points,
  whole: Whole,
  wrapped: Wrapped,
  is_named: Bool,
  seed: u32,
) {
  ann_wrote = "On 2 March 2026 10:10, Ann wrote:\n"
  var by_ann = "", by_bo = if is_named { copy ann_wrote } else { "" }, expected = List<Text>()
  for number, point in points {
    words = point.words(number)
    answer = "That is fine by me, as far as point {number} goes."
    rows = words.chunks(point.row_size).list().map(row => row.join(" "))
    by_ann.add("{words.join(" ")}\n\n")
    by_bo.add("> {rows.join("\n")}\n{if point.leaves_gap { "\n" } else { "" }}{answer}\n\n")
    expected.extend(["Ann: {words.join(" ")}", "Bo, answering Ann: {answer}"])
  }

  var pastes = List<Text>()
  if whole != :di { pastes.push("From: Ann\n\n{by_ann}") }
  if whole != :ann { pastes.push("From: Di\n\n{ann_wrote}{quote(by_ann)}") }
  if wrapped != :cy { pastes.push("From: Bo\n\n{by_bo}") }
  if wrapped != :bo { pastes.push("From: Cy\n\nBo wrote:\n{quote(by_bo)}") }
  var rng = random.new(seed)
  rng.shuffle(edit pastes)
  expect turns_of(pastes) == expected
}
