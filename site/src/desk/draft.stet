// The reply that the reader is putting together, which is saved as she goes.
import json { Json }
import storage
import ../thread/anchors
import ../thread/thread { Anchor }
import ../writing/frame as framing { Frame }
import ../writing/pieces { Trim }
import ../writing/reply { Choice }
import ../writing/wrapping { Setting, default_width }
import ./cast
import ./inbox
import ./trims

// An answer is kept while its passage isn't quoted, so that a stray click can't lose it.
internal data Pick is Json { anchor: Anchor, is_quoted: Bool, answer: Text = "" }

internal live saved = storage.slot("reply", List<Pick>())
live saved_frame = storage.slot("frame", Frame {})
live saved_width = storage.slot("width", "{default_width}")

pub live typed_width = @saved_width.value
pub live wrap_at = Setting.read(@typed_width)

internal live picks = by_passage(@saved.value)

pub live ticked = Set.of(
  @picks.keys().filter(passage => @picks[passage].is_quoted and not trims.keeps_nothing(passage))
)

// Maps each passage that's quoted to what the reader has made of it.
pub live choices = Map.of(@ticked.keys(), passage => {
  (
    passage,
    Choice {
      answer: @picks[passage].answer,
      left_out: trims.left_out(passage),
      notes: trims.notes_in(passage),
    },
  )
})

pub live quotes = reply.plan(inbox.thread, inbox.turns, @choices)
live exchanges = reply.write(inbox.thread, cast.speakers, @quotes, @choices, @wrap_at.width)
pub live frame = @saved_frame.value
pub live text = @frame.around(@exchanges, @wrap_at.width)
pub live long_lines = wrapping.count_long_lines(@text, @wrap_at.width)

// Removing an email can join two passages, and then their answers are joined too.
fn by_passage(all: [Pick]) -> Map<Int, Pick> {
  var found = Map<Int, Pick>()
  for pick in all {
    passage = anchors.find_passage(inbox.thread, pick.anchor) else continue
    edit merged = found.get_or_insert(passage, Pick { anchor: [], is_quoted: false })
    merged.is_quoted = merged.is_quoted or pick.is_quoted
    if not merged.answer.is_empty() and not pick.answer.is_empty() { merged.answer.add("\n\n") }
    merged.answer.add(pick.answer)
  }

  found
}

pub fn set_quoted(passages: [Int], is_quoted: Bool) {
  if is_quoted {
    trims.set_left_out(passages.filter(passage => trims.keeps_nothing(passage)), Set())
  }

  save(passages.map(passage => Pick {
    anchor: inbox.thread.passages[passage].anchor,
    is_quoted,
    answer: @picks.get(passage)?.answer else "",
  }))
}

pub fn set_answer(passage: Int, answer: Str) {
  save([Pick { anchor: inbox.thread.passages[passage].anchor, is_quoted: true, answer }])
}

pub fn set_opening(words: Str) { @saved_frame.change(it => it.opening = words) }
pub fn set_closing(words: Str) { @saved_frame.change(it => it.closing = words) }
pub fn set_width(typed: Str) { @saved_width.set(typed) }

pub fn set_note(passage: Int, word: Int, text: Str) {
  trims.set_note(passage, word, text)
  set_quoted([passage], true)
}

// Returns false, and changes nothing, if no word would be kept.
pub fn trim(passage: Int, how: Trim, start: Int, end: Int) -> Bool {
  size = inbox.thread.passages[passage].words.size
  left_out = how.apply(trims.left_out(passage), size, start, end) else return false
  trims.set_left_out([passage], left_out)
  set_quoted([passage], true)
  true
}

// Replaces whatever was saved about these picks' passages.
fn save(changed: [Pick]) {
  passages = Set.of(changed.map(pick => anchors.find_passage(inbox.thread, pick.anchor)))
  stale = Set.of(
    @saved.value
      .map(pick => copy pick.anchor)
      .filter(anchor => passages.has(anchors.find_passage(inbox.thread, anchor)))
  )
  swap(stale, changed)
}

// Replaces the picks that have these anchors.
internal fn swap(stale: Set<Anchor>, changed: [Pick]) {
  @saved.change(all => {
    all.retain(pick => not stale.has(pick.anchor))
    all.extend(changed.filter(pick => pick.is_quoted or not pick.answer.is_empty()))
  })
}

// Ties each pick to all that its passage has now, some of which may be about to go.
pub fn secure() {
  secured = Map.of(@saved.value, each => {
    (copy each.anchor, anchors.secure_passage(inbox.thread, each.anchor))
  })

  @saved.change(all => {
    for edit each in all { each.anchor = copy secured.get(each.anchor) else continue }
  })
}

// The width stays.
pub fn clear() {
  @saved.set([])
  @saved_frame.set(Frame {})
  trims.clear()
}
