// The pieces that the reader has left out of her reply, and her answers under the others. Both are
// saved.
import storage
import ../thread/cuts as cutter { Sheet }
import ../thread/notes as noter { Note }
import ./draft
import ./inbox

live sheets = storage.slot("cuts", List<Sheet>())
live saved_notes = storage.slot("notes", List<Note>())

live cuts = cutter.find(inbox.thread, @sheets.value)
live notes = noter.find(inbox.thread, @saved_notes.value)

pub fn has_cuts(passage: Int) -> Bool { @cuts.has(passage) }

pub fn left_out(passage: Int) -> Set<Int> { copy @cuts.get(passage) else Set() }

pub fn notes_in(passage: Int) -> Map<Int, Text> { copy @notes.get(passage) else Map() }

// That happens when a passage is cut, or loses the words that were kept.
pub fn keeps_nothing(passage: Int) -> Bool {
  @cuts.get(passage)?.size == inbox.thread.passages[passage].words.size
}

pub fn set_left_out(passages: [Int], words: Set<Int>) {
  if passages.is_empty() { return }
  @sheets.read_again()
  var changed = copy @cuts
  for passage in passages {
    if words.is_empty() { _ = changed.swap_remove(passage) } else { changed[passage] = words }
  }

  @sheets.set(cutter.record(inbox.thread, @sheets.value, changed, draft.ticked, edited: passages))
}

pub fn set_note(passage: Int, word: Int, text: Str) {
  @saved_notes.read_again()
  @saved_notes.set(noter.write(inbox.thread, @saved_notes.value, passage, word, text))
}

// Ties each cut and note to every copy that its words have now, before the thread changes.
pub fn secure() {
  if not @saved_notes.value.is_empty() {
    @saved_notes.set(@saved_notes.value.map(note => note.secure(inbox.thread)))
  }

  if @sheets.value.is_empty() { return }
  @sheets.set(cutter.record(inbox.thread, @sheets.value, @cuts, draft.ticked))
}

pub fn clear() {
  @sheets.set([])
  @saved_notes.set([])
}
