// Carries the reader's choices through a change to the emails. The thread is then untangled again,
// which can cut a passage, join two, or move words from one to another.
import ../thread/anchors
import ../thread/cuts { Sheet }
import ../thread/thread { Anchor }
import ../thread/word { Word }
import ./cast
import ./draft { Pick }
import ./inbox
import ./trims

// A `restoration` undoes a removal. Undoing a line's correction counts as a `correction`.
pub type Change = addition | restoration | removal(paste: Int) | correction

// The other changes only bring more copies, so every line that a choice is tied to is still there.
fn Change.can_take_words(self) -> Bool { self is :removal(_) | :correction }

// What's picked of one passage, with its kept words and the anchors of the saved picks that are on
// it.
data Held { pick: Pick, words: List<Word>, anchors: List<Anchor> }

// `save` makes the change. The steps above it see the old thread, and those below see the new one.
pub fn carry_choices(change: Change, save: fn()) {
  // 1. Tie each choice to every line that has its words now, in case the one that it's on goes.
  // Cuts always need this, since it's how a passage's new words are told from the rest.
  if change.can_take_words() {
    cast.secure()
    draft.secure()
  }

  trims.secure()

  // 2. Note which words each pick has. An anchor leads to just one passage, but they may go to
  // several.
  held = hold(change)
  quoted = if change.can_take_words() { note_quoted() } else { List<Sheet>() }

  save()

  // 3. Put each pick on all the passages that have its words now.
  still_ticked: Set<Int>? = if change.can_take_words() { draft.ticked } else { none }
  spread(held, change)

  // 4. Quoted words that were moved into an unticked passage mustn't bring the rest of it along.
  if still_ticked is some(before) {
    keep_only(draft.ticked.keys().filter(passage => not before.has(passage)), quoted)
  }
}

fn hold(change: Change) -> List<Held> {
  var held = List<Held>()
  if draft.saved.value.is_empty() { return held }
  spans = inbox.thread.spans()
  leaving: Int? = if change is :removal(paste) { paste } else { none }
  copies = leaving.map(paste => anchors.copies_outside(inbox.thread, paste)) else Map()
  by_passage = draft.saved.value.group_by(pick => anchors.find_passage(inbox.thread, pick.anchor))
  for found, all in by_passage {
    passage = found else continue
    left_out = trims.left_out(passage)
    var words = List<Word>()
    for at, word in inbox.thread.passages[passage].words {
      if left_out.has(at) { continue }
      if word.spot.line.paste != leaving {
        words.push(word)
      } else if copies.get(spans[passage].start + at) is some(spots) {
        for spot in spots { words.push(Word { ..word, spot }) }
      }
    }

    each = Held {
      pick: Pick { ..draft.picks[passage], anchor: inbox.thread.passages[passage].anchor },
      words,
      anchors: all.map(pick => copy pick.anchor),
    }

    if each.follows_words(change) { held.push(each) }
  }

  held
}

// A pick that doesn't follow its words stays with its anchor.
fn Held.follows_words(self, change: Change) -> Bool {
  match change {
    :addition => true
    // Picks from before the removal go back as they were. Only one that was made since, on the
    // passage as it stands, has just that passage's anchor.
    :restoration => @anchors == [@pick.anchor]
    :removal(_) | :correction => @pick.is_quoted
  }
}

// Where a passage has been cut, each part with a kept word gets the tick, and the last gets the
// answer.
fn spread(held: [Held], change: Change) {
  var stale = Set<Anchor>(), fresh = List<Pick>()
  for each in held {
    found = anchors.passages_with(inbox.thread, each.words)
    is_in_place = found.keys() is [only]
      and each.anchors.all(anchor => anchors.find_passage(inbox.thread, anchor) == only)
    if is_in_place { continue }

    parts = in_order(found, change)
    for at, part in parts {
      fresh.push(Pick {
        anchor: inbox.thread.passages[part].anchor,
        is_quoted: each.pick.is_quoted,
        answer: if at == parts.size - 1 { each.pick.answer } else { "" },
      })

      for anchor in each.anchors { stale.add(anchor) }
    }
  }

  if not stale.is_empty() { draft.swap(stale, fresh) }
}

// `parts` come in the order of the old passage's words. Another email may show that those were
// quoted out of order, so then the conversation's order is the better one. But a correction or a
// removal may give the first words to someone who's shown later, and the answer mustn't go there.
fn in_order(parts: Set<Int>, change: Change) -> List<Int> {
  if change.can_take_words() { return parts.keys() }
  inbox.turns.map(turn => turn.passage).filter(passage => parts.has(passage))
}

// Notes which words are quoted now, in a form that can be read against the next thread.
fn note_quoted() -> List<Sheet> {
  quoted = Map.of(draft.ticked.keys(), passage => (passage, trims.left_out(passage)))
  cuts.record(inbox.thread, [], quoted, draft.ticked)
}

// Trims these passages to the words that were quoted, unless they have cuts of their own.
fn keep_only(passages: [Int], quoted: [Sheet]) {
  if passages.is_empty() { return }
  found = cuts.find(inbox.thread, quoted)
  for passage in passages {
    if not trims.has_cuts(passage)
        and found.get(passage) is some(others)
        and not others.is_empty() {
      trims.set_left_out([passage], others)
    }
  }
}
