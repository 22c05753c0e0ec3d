// Who the reader is, which email she's replying to, and her edits of the header. All are saved.
import json { Json }
import storage
import ../reading/email { LineId }
import ../reading/mailbox { Mailbox }
import ../writing/header as headers { Edits, Field, Header }
import ./draft
import ./inbox

pub data Identity is Json { name: Text = "", address: Text = "" }

// `email` is the first line of the one that was chosen. While that's away, only the removals
// apply.
data Target is Json { email: LineId? = none, edits: Edits = Edits {} }

live saved_identity = storage.slot("me", Identity {})
live target = storage.slot("header", Target {})

pub live me = @saved_identity.value
pub live chosen = if @target.value.email is some(line) { inbox.thread.email_of(line) } else { none }
pub live replied_to = if @chosen is none { headers.latest(inbox.thread.emails) } else { @chosen }
live my_mailbox = Mailbox(@me.name, @me.address)

pub live edits = if @chosen is some(email) {
  @target.value.edits.with_removals(@my_mailbox, inbox.thread.emails[email].envelope)
} else {
  @target.value.edits.set_aside()
}

// It's none only if there are no emails.
pub live header = @replied_to.map(
  email => Header(
    @my_mailbox,
    inbox.thread.emails[email].envelope,
    headers.quoted_senders(inbox.thread, draft.quotes.map(quote => quote.passage), email),
    @edits,
  )
)

pub fn set_name(name: Str) { @saved_identity.change(it => it.name = name) }
pub fn set_address(address: Str) { @saved_identity.change(it => it.address = address) }

pub fn choose(email: Int) {
  if @chosen != email {
    @target.set(Target { email: inbox.thread.emails[email].line_id(0) })
  }
}

pub fn set_entries(field: Field, entries: List<Text>) {
  shown = @header else return
  save(@edits.with_entries(field, if field == :to { shown.to } else { shown.cc }, entries))
}

pub fn set_subject(subject: Text) { save(Edits { ..@edits, subject }) }

// An edit chooses the email that's being replied to.
fn save(edits: Edits) {
  email = @replied_to else return
  @target.set(Target { email: inbox.thread.emails[email].line_id(0), edits })
}

// The reader's name and address stay.
pub fn clear() { @target.set(Target {}) }
