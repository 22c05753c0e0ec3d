// The emails that the reader has pasted, which are saved in the browser, and the thread they make.
import json { Json }
import storage
import ../reading/email { Paste }
import ../thread/conversation
import ../thread/thread as untangler

data Inbox is Json { pastes: List<Paste> = [], next_id: Int = 1 }

live saved = storage.slot("inbox", Inbox {})

pub live pastes = @saved.value.pastes
pub live thread = untangler.untangle(email.read_all(@pastes))
pub live turns = conversation.arrange(@thread)

pub table Refusal | message: Str {
  empty           | "Paste an email first."
  no_text         | "That email has no plain text in it. Try copying the text from your mail program."
  already_here    | "That's already here."
}

pub fn add(text: Str) fails Refusal {
  if text.is_blank() { fail Refusal.empty }
  if @pastes.any(paste => paste.text.trim() == text.trim()) { fail Refusal.already_here }
  emails = email.read_all([Paste { id: 0, text }])
  if not emails.any(each => each.lines.any(line => line.is_speech())) { fail Refusal.no_text }

  @saved.change(inbox => {
    inbox.pastes.push(Paste { id: inbox.next_id, text })
    inbox.next_id += 1
  })
}
