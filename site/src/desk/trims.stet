// The pieces that the reader has left out of her reply, which are saved.
import storage
import ../thread/cuts as cutter { Sheet }
import ./draft
import ./inbox

live sheets = storage.slot("cuts", List<Sheet>())

pub live cuts = cutter.find(inbox.thread, @sheets.value)

pub fn left_out(passage: Int) -> Set<Int> { copy @cuts.get(passage) else Set() }

// That happens when a passage is cut, or loses the words that were kept.
pub fn keeps_nothing(passage: Int) -> Bool {
  @cuts.get(passage)?.size == inbox.thread.passages[passage].words.size
}

pub fn set_left_out(passages: [Int], words: Set<Int>) {
  if passages.is_empty() { return }
  var changed = copy @cuts
  for passage in passages {
    if words.is_empty() { _ = changed.swap_remove(passage) } else { changed[passage] = words }
  }

  @sheets.set(cutter.record(inbox.thread, @sheets.value, changed, draft.ticked, edited: passages))
}

// Ties each cut to every copy that its words have now, before the thread changes.
pub fn secure() {
  if @sheets.value.is_empty() { return }
  @sheets.set(cutter.record(inbox.thread, @sheets.value, @cuts, draft.ticked))
}

pub fn clear() { @sheets.set([]) }
