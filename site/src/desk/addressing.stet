// Who the reader is, which email she's replying to, and her edits of the header. All are saved.
import json { Json }
import storage
import ../reading/email { LineId }
import ../reading/mailbox { Mailbox }
import ../writing/header as headers { Edits, Header }
import ./draft
import ./inbox

pub data Identity is Json { name: Text = "", address: Text = "" }

// `email` is the first line of the one that was chosen. The edits apply only while that's here.
data Target is Json { email: LineId? = none, edits: Edits = Edits {} }

live saved_identity = storage.slot("me", Identity {})
live target = storage.slot("header", Target {})

pub live me = @saved_identity.value
pub live chosen = if @target.value.email is some(line) { inbox.thread.email_of(line) } else { none }
pub live replied_to = if @chosen is none { headers.latest(inbox.thread.emails) } else { @chosen }
pub live edits = if @chosen is none { Edits {} } else { @target.value.edits }

// It's none only if there are no emails.
pub live header = @replied_to.map(
  email => Header(
    Mailbox(@me.name, @me.address),
    inbox.thread.emails[email].envelope,
    headers.quoted_senders(inbox.thread, draft.quotes.map(quote => quote.passage), email),
    @edits,
  )
)

pub fn set_name(name: Str) { @saved_identity.change(it => it.name = name) }
pub fn set_address(address: Str) { @saved_identity.change(it => it.address = address) }

pub fn choose(email: Int) {
  if @chosen != email {
    @target.set(Target { email: inbox.thread.emails[email].line_id(0) })
  }
}

pub fn set_to(entries: List<Text>) {
  choose(@replied_to else return)
  @target.change(it => it.edits.to = copy entries)
}

pub fn set_cc(entries: List<Text>) {
  choose(@replied_to else return)
  @target.change(it => it.edits.cc = copy entries)
}

pub fn set_subject(subject: Text) {
  choose(@replied_to else return)
  @target.change(it => it.edits.subject = copy subject)
}

// The reader's name and address stay.
pub fn clear() { @target.set(Target {}) }
