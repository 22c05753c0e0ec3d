// The ways in which emails come and go, other than by the form.
import extra/mime
import widgets/dialog
import widgets/toasts
import ../desk/addressing
import ../desk/cast
import ../desk/draft
import ../desk/inbox

// Much more than this wouldn't fit in the browser's storage.
const max_file_size = 3_000_000

pub fn add_or_explain(text: Str, is_file: Bool = false) {
  inbox.add(text, is_file: is_file) catch refusal {
    return toasts.show(refusal.message, kind: :warning)
  }

  toasts.show("Added to the thread.", kind: :success)
}

pub action open_file(file: File) {
  queue if running

  name = Files.name(file)
  if Files.size(file) > max_file_size {
    return toasts.show("{name} is over 3 MB. Try just the emails of this thread.", kind: :warning)
  }

  bytes =
    await Files.read_bytes(file) else return toasts.show("{name} couldn't be read.", kind: :error)
  if bytes.has(0) {
    return toasts.show("{name} isn't a text file.", kind: :warning)
  }

  add_or_explain(decode(bytes), is_file: true)
}

// The emails in one mbox can have different charsets. A line that isn't UTF-8 is in the one that
// was last named, or else most often Latin-1.
fn decode(bytes: [u8]) -> Text {
  var text = "", content_type = "text/plain"
  for line in bytes.split('\n') {
    if line.utf8() is some(valid) {
      text.add(valid)
      if valid.lower_ascii().cut_text("charset=").1 is some(charset) {
        content_type = if charset.contains("utf-") {
          "text/plain"
        } else {
          "text/plain; charset={charset}"
        }
      }
    } else {
      text.add(mime.decode_web_page_lossy(line, content_type))
    }

    text.add("\n")
  }

  text
}

pub action remove(id: Int) {
  overlap if running

  paste = inbox.remove(id) else return
  if await toasts.show_with_button("Removed from the thread.", "Undo") { inbox.restore(paste) }
}

pub action start_over() {
  skip if running

  is_sure = await dialog.confirm(
    "Start over?",
    detail: "This erases the emails, your corrections and your reply from this browser. "
      + "Your name and address are kept. So is the width of your replies.",
    accept: "Erase them",
    is_destructive: true,
  )
  if not is_sure { return }
  remove.stop()
  draft.clear()
  addressing.clear()
  cast.clear()
  inbox.clear()
}
