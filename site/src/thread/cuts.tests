import random
import ../reading/email { FixedRole, LineFix, Paste }
import ../testing/arguments { Habits, invent, words_in }
import ./thread

const by_ann = Paste {
  id: 1,
  text: "From: Ann\n\nOne is first. Two is next. Three is\nlast. Four is not.",
}

const by_bo = Paste {
  id: 2,
  text: "From: Bo\n\nAnn wrote:\n> Three is last.\n> Four is not.\n\nSo?",
}

fn untangle(pastes: List<Paste>, first_line: FixedRole? = none) -> Thread {
  var fixes = List<LineFix>()
  if first_line is some(role) {
    fixes.push(LineFix { at: LineId { paste: 1, email: 0, line: 0 }, depth: 0, role })
  }

  thread.untangle(email.read_all(pastes, fixes: fixes))
}

fn trim(shown: Thread, earlier: List<Sheet>, words: List<Int>) -> List<Sheet> {
  record(shown, earlier, Map.of([0], at => (at, Set.of(words))), Set.of([0]), edited: [0])
}

fn secure(shown: Thread, sheets: [Sheet]) -> List<Sheet> {
  record(shown, sheets, find(shown, sheets), Set.of([0]))
}

fn kept_words(shown: Thread, sheets: [Sheet]) -> Text {
  var words = List<Text>()
  for passage, out in find(shown, sheets) {
    for at, word in shown.passages[passage].words {
      if not out.has(at) { words.push(word.text) }
    }
  }

  words.join(" ")
}

test "nothing is saved until something is trimmed" {
  expect secure(untangle([by_ann]), []).is_empty()
}

test "words that a better copy adds are left out, and the others stay as they were" {
  sheets = trim(untangle([by_bo]), [], [0, 1, 2])
  expect kept_words(untangle([by_ann, by_bo]), sheets) == "Four is not."
}

test "an email that comes back has its own cuts, but doesn't undo later ones" {
  both = untangle([by_ann, by_bo])
  first = trim(both, [], [0, 1, 2, 6, 7, 8])
  expect kept_words(untangle([by_bo]), first) == "Four is not."
  expect kept_words(both, trim(untangle([by_bo]), first, [3, 4, 5]))
    == "Two is next. Three is last."
}

test "a line's cuts come back when a correction of it is undone" {
  sheets = trim(untangle([by_ann]), [], [0, 1, 2])
  corrected = untangle([by_ann], first_line: each(FixedRole.code, FixedRole.removed))
  expect kept_words(corrected, sheets) == "last. Four is not."
  expect kept_words(untangle([by_ann]), secure(corrected, sheets))
    == "Two is next. Three is last. Four is not."
}

// The invented words are all different, so their text alone says where they have gone.
test "whichever emails come and go, a word that's still shown keeps its fate" (
  seed: u32,
  habits: Habits,
) {
  emails = invent(seed, 2 + seed % 5, habits)
  all = List.filled_by(emails.size, id => Paste { id, text: emails[id].text })
  var rng = random.new(seed), cuts: Cuts = Map(), kept = Set<Text>()
  before = untangle(all.filter(_ => rng.below(2) == 0))
  for at, passage in before.passages {
    var is_out = false
    cuts[at] = Set()
    for position, word in passage.words {
      if word.opening != :space { is_out = rng.below(2) == 0 }
      if is_out { cuts[at].add(position) }
      for text in words_in(word.text) {
        if not is_out { kept.add(text) }
      }
    }
  }

  var sheets = record(before, [], cuts, Set())
  for after in [untangle(all), untangle(all.filter(_ => rng.below(2) == 0))] {
    shown = after.passages.flat_map(passage => passage.words.flat_map(word => words_in(word.text)))
    expect words_in(kept_words(after, sheets)) == shown.filter(word => kept.has(word))
    sheets = record(after, sheets, find(after, sheets), Set())
  }
}
