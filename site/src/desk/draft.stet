// The reply that the reader is putting together, which is saved as she goes.
import json { Json }
import storage
import ../thread/anchors
import ../thread/thread { Anchor }
import ../thread/word { Word }
import ../writing/frame as framing { Frame }
import ../writing/pieces { Trim }
import ../writing/reply { Choice }
import ../writing/wrapping { Setting, default_width }
import ./cast
import ./inbox
import ./trims

// An answer is kept while its passage isn't quoted, so that a stray click can't lose it.
data Pick is Json { anchor: Anchor, is_quoted: Bool, answer: Text = "" }

live saved = storage.slot("reply", List<Pick>())
live saved_frame = storage.slot("frame", Frame {})
live saved_width = storage.slot("width", "{default_width}")

pub live typed_width = @saved_width.value
pub live wrap_at = Setting.read(@typed_width)

live picks = by_passage(@saved.value)

pub live ticked = Set.of(
  @picks.keys().filter(passage => @picks[passage].is_quoted and not trims.keeps_nothing(passage))
)

// Maps each passage that's quoted to what the reader has made of it.
pub live choices = Map.of(@ticked.keys(), passage => {
  (
    passage,
    Choice {
      answer: @picks[passage].answer,
      left_out: trims.left_out(passage),
      notes: trims.notes_in(passage),
    },
  )
})

pub live quotes = reply.plan(inbox.thread, inbox.turns, @choices)
live exchanges = reply.write(inbox.thread, cast.speakers, @quotes, @choices, @wrap_at.width)
pub live frame = @saved_frame.value
pub live text = @frame.around(@exchanges, @wrap_at.width)
pub live long_lines = wrapping.count_long_lines(@text, @wrap_at.width)

// Removing an email can join two passages, and then their answers are joined too.
fn by_passage(all: [Pick]) -> Map<Int, Pick> {
  var found = Map<Int, Pick>()
  for pick in all {
    passage = anchors.find_passage(inbox.thread, pick.anchor) else continue
    edit merged = found.get_or_insert(passage, Pick { anchor: [], is_quoted: false })
    merged.is_quoted = merged.is_quoted or pick.is_quoted
    if not merged.answer.is_empty() and not pick.answer.is_empty() { merged.answer.add("\n\n") }
    merged.answer.add(pick.answer)
  }

  found
}

pub fn set_quoted(passages: [Int], is_quoted: Bool) {
  if is_quoted {
    trims.set_left_out(passages.filter(passage => trims.keeps_nothing(passage)), Set())
  }

  save(passages.map(passage => Pick {
    anchor: inbox.thread.passages[passage].anchor,
    is_quoted,
    answer: @picks.get(passage)?.answer else "",
  }))
}

pub fn set_answer(passage: Int, answer: Str) {
  save([Pick { anchor: inbox.thread.passages[passage].anchor, is_quoted: true, answer }])
}

pub fn set_opening(words: Str) { @saved_frame.change(it => it.opening = words) }
pub fn set_closing(words: Str) { @saved_frame.change(it => it.closing = words) }
pub fn set_width(typed: Str) { @saved_width.set(typed) }

pub fn set_note(passage: Int, word: Int, text: Str) {
  trims.set_note(passage, word, text)
  set_quoted([passage], true)
}

// Returns false, and changes nothing, if no word would be kept.
pub fn trim(passage: Int, how: Trim, start: Int, end: Int) -> Bool {
  size = inbox.thread.passages[passage].words.size
  left_out = how.apply(trims.left_out(passage), size, start, end) else return false
  trims.set_left_out([passage], left_out)
  set_quoted([passage], true)
  true
}

// Replaces whatever was saved about these picks' passages.
fn save(changed: [Pick]) {
  passages = Set.of(changed.map(pick => anchors.find_passage(inbox.thread, pick.anchor)))
  stale = Set.of(
    @saved.value
      .map(pick => copy pick.anchor)
      .filter(anchor => passages.has(anchors.find_passage(inbox.thread, anchor)))
  )
  swap(stale, changed)
}

fn swap(stale: Set<Anchor>, changed: [Pick]) {
  @saved.change(all => {
    all.retain(pick => not stale.has(pick.anchor))
    all.extend(changed.filter(pick => pick.is_quoted or not pick.answer.is_empty()))
  })
}

// What's picked of one passage, with its kept words and the anchors of the saved picks that are on
// it.
pub type Held { pick: Pick, words: List<Word>, anchors: List<Anchor> }

// Notes the picks before the thread changes, so that `spread` can follow their words afterward.
// `leaving` is a paste that's about to be removed.
pub fn hold(leaving: Int? = none) -> List<Held> {
  var held = List<Held>()
  if @saved.value.is_empty() { return held }
  spans = inbox.thread.spans()
  copies = leaving.map(paste => anchors.copies_outside(inbox.thread, paste)) else Map()
  for found, all in @saved.value.group_by(pick => anchors.find_passage(inbox.thread, pick.anchor)) {
    passage = found else continue
    left_out = trims.left_out(passage)
    var words = List<Word>()
    for at, word in inbox.thread.passages[passage].words {
      if left_out.has(at) { continue }
      if word.spot.line.paste != leaving {
        words.push(word)
      } else if copies.get(spans[passage].start + at) is some(spots) {
        for spot in spots { words.push(Word { ..word, spot }) }
      }
    }

    held.push(Held {
      pick: Pick { ..@picks[passage], anchor: inbox.thread.passages[passage].anchor },
      words,
      anchors: all.map(pick => copy pick.anchor),
    })
  }

  held
}

// Whether the passage was picked as it stands, and not as one of several that have since been
// joined.
pub fn Held.is_whole(self) -> Bool { @anchors == [@pick.anchor] }

// Where a passage has been cut, each part with a kept word gets the tick, and the last gets the
// answer.
// That's the last in the conversation, or with `by_words` the one with the last word.
pub fn spread(held: [Held], by_words: Bool = false) {
  var stale = Set<Anchor>(), fresh = List<Pick>()
  for each in held {
    found = anchors.passages_with(inbox.thread, each.words)
    if found.size == 1
        and each.anchors.all(anchor => anchors.find_passage(inbox.thread, anchor) == found.keys()[0]) {
      continue
    }

    parts = if by_words {
      found.keys()
    } else {
      inbox.turns.map(turn => turn.passage).filter(passage => found.has(passage))
    }

    for at, part in parts {
      fresh.push(Pick {
        anchor: inbox.thread.passages[part].anchor,
        is_quoted: each.pick.is_quoted,
        answer: if at == parts.size - 1 { each.pick.answer } else { "" },
      })

      for anchor in each.anchors { stale.add(anchor) }
    }
  }

  if not stale.is_empty() { swap(stale, fresh) }
}

// Makes a correction or a removal, which can move quoted words into a passage that isn't ticked.
// They stay quoted, but don't bring the rest of it along, so undoing the change leaves no tick
// there.
pub fn keep_through(change: fn(), leaving: Int? = none) {
  held = hold(leaving: leaving).filter(each => each.pick.is_quoted)
  quoted = trims.note_quoted()
  change()
  still_ticked = copy @ticked
  spread(held, by_words: true)
  trims.keep_only(@ticked.keys().filter(passage => not still_ticked.has(passage)), quoted)
}

// Ties each pick to all that its passage has now, some of which may be about to go.
pub fn secure() {
  secured = Map.of(@saved.value, each => {
    (copy each.anchor, anchors.secure_passage(inbox.thread, each.anchor))
  })

  @saved.change(all => {
    for edit each in all { each.anchor = copy secured.get(each.anchor) else continue }
  })
}

// The width stays.
pub fn clear() {
  @saved.set([])
  @saved_frame.set(Frame {})
  trims.clear()
}
