// The reader's choices are saved under anchors, which have to outlast her other changes.
import random
import ../reading/email { LineFix, LineId, Paste }
import ../testing/arguments { Habits, invent, words_in }
import ../testing/helpers { quote, thread_of }

// Ann's five lines are in Bo's email, which doesn't name her. Cy's has her last four, and more.
type Line = Int where 0 <= it <= 3
type Change = leave_out(Line) | make_code(Line) | give_to_bo(Line)
type Changes = List<Change> where it.size <= 4
type Swap = no_swap | before_choosing | after_choosing

const by_ann: List<Text> = [
  "The probe path leaks the clock.",
  "The reset line is missing there.",
  "Old boards do that at every probe.",
  "Nobody has noticed it so far.",
  "It needs a fix in this cycle.",
]

fn Change.fix(self) -> LineFix {
  (line, depth, role): (Line, email.Depth, email.FixedRole) = match self {
    :leave_out(at) => (at, 1, :removed)
    :make_code(at) => (at, 1, :code)
    :give_to_bo(at) => (at, 0, :prose)
  }

  LineFix { at: LineId { paste: 1, email: 0, line }, depth, role }
}

fn untangle(pastes: [Paste], fixes: [LineFix]) -> Thread {
  thread.untangle(email.read_all(pastes, fixes: fixes))
}

fn secure_name(shown: Thread, name: Anchor) -> Anchor {
  secure_message(shown, name, find_message(shown, name) else return name)
}

test "an answer and a name stay with their passage for as long as any of it is shown" (
  changes: Changes,
  swap: Swap,
) {
  from_cy = Paste { id: 2, text: "From: Cy\n\n{quote(by_ann[1..].join("\n"))}\nAgreed." }
  var pastes: List<Paste> = [Paste { id: 1, text: "From: Bo\n\n{quote(by_ann.join("\n"))}\nYes." }]
  if swap == :before_choosing { pastes.push(from_cy) }
  var fixes = List<LineFix>(), shown = untangle(pastes, fixes)
  var answer = copy shown.passages[0].anchor, name = copy answer

  for change in changes {
    (answer, name) = (secure_passage(shown, answer), secure_name(shown, name))
    fixes.retain(fix => fix.at != change.fix().at)
    fixes.push(change.fix())
    shown = untangle(pastes, fixes)
  }

  if swap == :after_choosing { shown = untangle(pastes + [from_cy], fixes) }
  if swap != :no_swap {
    // Once half of the lines are said to be Bo's, Cy's quotation passes for a copy of his email.
    if fixes.count(fix => fix.depth == 0 and fix.at.line > 0) >= 2 { return }
    (answer, name) = (secure_passage(shown, answer), secure_name(shown, name))
    shown = untangle([from_cy], fixes)
  }

  ending = shown.passages.first_where(passage => passage.words.any(word => word.text == "cycle."))
  for found in [find_passage(shown, answer), find_unmoved(shown, name)] {
    expect found.map(passage => shown.passages[passage].message) == ending?.message
    expect found is not none
  }
}

// The invented words are all different, so their text alone says where they have gone.
test "whatever email comes next, a passage's parts are just those that have its words" (
  seed: u32,
  habits: Habits,
) {
  var rng = random.new(seed), texts = invent(seed, 2 + seed % 5, habits).map(each => copy each.text)
  rng.shuffle(edit texts)
  before = thread_of(texts[..texts.size - 1])
  after = thread_of(texts)
  var passage_of = Map<Text, Int>()
  for at, passage in after.passages {
    for word in passage.words.flat_map(word => words_in(word.text)) { passage_of[word] = at }
  }

  for passage in before.passages {
    expected = passage.words.flat_map(word => words_in(word.text)).map(word => passage_of[word])
    expect passages_with(after, passage.words).keys().sorted() == Set.of(expected).keys().sorted()
  }
}
