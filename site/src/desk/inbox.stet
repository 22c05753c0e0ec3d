// The emails that the reader has pasted, which are saved in the browser, and the thread they make.
import json { Json }
import storage
import ../reading/email { Email, LineFix, LineId, Paste }
import ../thread/conversation
import ../thread/thread as untangler
import ./changes { carry_choices }

data Inbox is Json { pastes: List<Paste> = [], fixes: List<LineFix> = [], next_id: Int = 1 }

live saved = storage.slot("inbox", Inbox {})

pub live pastes = @saved.value.pastes
pub live thread = untangler.untangle(email.read_all(@pastes, fixes: @saved.value.fixes))
pub live turns = conversation.arrange(@thread)

pub table Refusal | message: Str {
  empty           | "Paste an email first."
  no_text         | "That email has no plain text in it. Try copying the text from your mail program."
  already_here    | "That's already here."
}

pub fn add(text: Str, is_file: Bool = false) fails Refusal {
  if text.is_blank() { fail Refusal.empty }
  if @pastes.any(paste => paste.text.trim() == text.trim()) { fail Refusal.already_here }
  emails = email.read_all([Paste { id: 0, text, is_file }])
  if not emails.any(each => each.lines.any(line => line.is_speech())) { fail Refusal.no_text }

  carry_choices(:addition, () => @saved.change(inbox => {
    inbox.pastes.push(Paste { id: inbox.next_id, text, is_file })
    inbox.next_id += 1
  }))
}

// Returns what was removed, unless another tab got there first.
pub fn remove(id: Int) -> Paste? {
  paste = copy @pastes.first_where(each => each.id == id)
  carry_choices(:removal(id), () => {
    @saved.change(inbox => inbox.pastes.retain(each => each.id != id))
  })

  paste
}

// A paste comes back with its old id, so the choices that were made about it apply again.
pub fn restore(paste: Paste) {
  carry_choices(:restoration, () => @saved.change(inbox => {
    if inbox.pastes.any(other => other.id == paste.id or other.text == paste.text) { return }
    inbox.pastes.insert(inbox.pastes.partition_point(other => other.id < paste.id), paste)
  }))
}

pub fn fix(correction: LineFix) {
  carry_choices(:correction, () => @saved.change(inbox => {
    inbox.fixes.retain(other => other.at != correction.at)
    inbox.fixes.push(correction)
  }))
}

pub fn unfix(line: LineId) {
  carry_choices(:correction, () => {
    @saved.change(inbox => inbox.fixes.retain(other => other.at != line))
  })
}

pub fn is_fixed(line: LineId) -> Bool { @saved.value.fixes.any(other => other.at == line) }

// Ids are never used twice, so that a choice about an old paste can't land on a new one.
pub fn clear() {
  @saved.change(inbox => inbox = Inbox { next_id: inbox.next_id })
}

pub live subject = subject_of(@thread.emails)

fn subject_of(emails: [Email]) -> Text {
  first = emails.first_where(each => not each.envelope.subject.is_empty()) else return "No subject"
  var title = first.envelope.subject[..]
  while title.cut(':') is (prefix, some(rest))
      and prefix.lower_ascii() is "re" | "fwd" | "fw" | "aw" {
    title = rest.trim_start()
  }

  title
}
