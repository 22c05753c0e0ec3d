// The ways in which emails come and go, other than by the form.
import widgets/dialog
import widgets/toasts
import ../desk/addressing
import ../desk/cast
import ../desk/draft
import ../desk/inbox
import ../reading/decoding

// Much more than this wouldn't fit in the browser's storage.
const max_file_size = 3_000_000

pub fn add_or_explain(text: Str, is_file: Bool = false) {
  inbox.add(text, is_file: is_file) catch refusal {
    return toasts.show(refusal.message, kind: :warning)
  }

  toasts.show("Added to the thread.", kind: :success)
}

pub action open_file(file: File) {
  queue if running

  name = Files.name(file)
  if Files.size(file) > max_file_size {
    return toasts.show("{name} is over 3 MB. Try just the emails of this thread.", kind: :warning)
  }

  bytes =
    await Files.read_bytes(file) else return toasts.show("{name} couldn't be read.", kind: :error)
  if bytes.has(0) {
    return toasts.show("{name} isn't a text file.", kind: :warning)
  }

  add_or_explain(decoding.file_text(bytes), is_file: true)
}

pub action remove(id: Int) {
  overlap if running

  paste = inbox.remove(id) else return
  if await toasts.show_with_button("Removed from the thread.", "Undo") { inbox.restore(paste) }
}

pub action start_over() {
  skip if running

  is_sure = await dialog.confirm(
    "Start over?",
    detail: "This erases the emails, your corrections and your reply from this browser. "
      + "Your name and address are kept. So is the width of your replies.",
    accept: "Erase them",
    is_destructive: true,
  )
  if not is_sure { return }
  remove.stop()
  draft.clear()
  addressing.clear()
  cast.clear()
  inbox.clear()
}
