import random
import ../reading/email { FixedRole, LineFix, Paste }
import ../testing/arguments { Habits, invent, words_in }
import ./thread

fn untangle(text: Text, fixes: List<(Int, FixedRole)> = []) -> Thread {
  thread.untangle(email.read_all([Paste { id: 1, text }], fixes: fixes.map(((line, role)) => {
    LineFix { at: LineId { paste: 1, email: 0, line }, depth: 0, role }
  })))
}

// Gives each note after the word that it's under.
fn placed(shown: Thread, notes: [Note]) -> List<(Text, Text)> {
  var found = List<(Text, Text)>()
  for passage, own in find(shown, notes) {
    for word, text in own { found.push((shown.passages[passage].words[word].text, text)) }
  }

  found
}

test "a note stays with what's left of its sentence, and is hidden when that's nothing" {
  text =
    "This is the first sentence of the three.\nThe second is wrapped\nover two lines.\nThe third."
  notes = write(untangle(text), [], 0, 14, "Why?")
  expect placed(untangle(text, fixes: [(1, :removed), (2, :removed)]), notes).is_empty()
  shorter = untangle(text, fixes: [(2, :removed)])
  expect placed(shorter, notes) == [("wrapped", "Why?")]
  expect placed(untangle(text), notes.map(note => note.secure(shorter))) == [("lines.", "Why?")]
}

test "a note stays under a line that turns from code into prose, or the other way" {
  code = "\tn = 1;\n\tm = 2;"
  expect placed(untangle(code, fixes: [(0, :prose)]), write(untangle(code), [], 0, 0, "Why?"))
    == [("1;", "Why?")]
  prose = untangle("One. Two.")
  both = write(prose, write(prose, [], 0, 0, "A"), 0, 1, "B")
  expect placed(untangle("One. Two.", fixes: [(0, :code)]), both) == [("One. Two.", "A\n\nB")]
}

// Each note's text is the invented word that it was written under.
test "whichever emails come and go, a note is under its own word just when that's shown" (
  seed: u32,
  habits: Habits,
) {
  emails = invent(seed, 2 + seed % 5, habits)
  all = List.filled_by(emails.size, id => Paste { id, text: emails[id].text })
  var rng = random.new(seed), notes = List<Note>()
  before = thread.untangle(email.read_all(all.filter(_ => rng.below(2) == 0)))
  for at, passage in before.passages {
    for position, word in passage.words {
      if (word.is_code or word.text.ends_with(".")) and rng.below(2) == 0 {
        notes = write(before, notes, at, position, words_in(word.text).reversed()[0])
      }
    }
  }

  for pastes in [copy all, all.filter(_ => rng.below(2) == 0)] {
    after = thread.untangle(email.read_all(pastes))
    shown = after.passages.flat_map(passage => passage.words.flat_map(word => words_in(word.text)))
    expect placed(after, notes).all(((word, text)) => words_in(word).last() == text)
    expect placed(after, notes).size == notes.count(note => shown.has(note.text))
    notes = notes.map(note => note.secure(after))
  }
}
