// Splits a paste into emails, and reads their headers.
import extra/mime
import ./decoding
import ./fields
import ./headers { EmailHeader, find_emails }
import ./mailbox { Mailbox }
import ./person { Person }
import ./raw_text { join_lines, without_blank_ends }
import ./stamp { Stamp }

// What a reply needs from a header. Bcc isn't read, so it can't be copied. `references` has the
// In-Reply-To if there's no References.
pub data Routing {
  from: List<Mailbox> = [],
  reply_to: List<Mailbox> = [],
  to: List<Mailbox> = [],
  cc: List<Mailbox> = [],
  references: List<Text> = [],
}

// What's missing from a paste is none or empty, since people often copy only the body.
pub data Envelope {
  // The reader's choices are saved under this. It counts every header above, even one that's part
  // of a message, so that how one of those is read can't move a choice onto another email.
  number: Int,
  sender: Person? = none,
  stamp: Stamp? = none,
  subject: Text = "",
  id: Text? = none,
  reply_to: Text? = none,
  routing: Routing = Routing {},
  body: Text,
  // Its header could also be a byline whose quotation was cut.
  is_guess: Bool = false,
}

// A file is an email's source. Anything else may have been decoded before it was copied.
//
// Older versions of the page didn't save which a text was. They split both alike, and ended every
// file with a line break, so such a text is still split as a paste and decoded as it was then.
pub fn split(paste: Str, is_file: Bool? = false) -> List<Envelope> {
  text = paste.trim_prefix("\u{feff}").replace("\r\n", "\n").replace("\r", "\n")
  lines = text.lines()
  headers = find_emails(lines, is_file else false)
  is_source = is_file else paste.ends_with("\n")
  var envelopes = List<Envelope>()
  opening = without_blank_ends(join_lines(lines[..(headers.first()?.start else lines.size)]))
  if not opening.is_blank() { envelopes.push(Envelope { number: 0, body: opening }) }
  for i, header in headers {
    end = headers.get(i + 1)?.start else lines.size
    envelopes.push(read(lines[..end], header, is_source))
  }

  envelopes
}

// `lines` end where the email does.
fn read(lines: [Str], header: EmailHeader, is_source: Bool) -> Envelope {
  written = join_lines(lines[header.start + Int(header.has_separator)..header.end])
  body = join_lines(lines[header.end..])
  headers = fields.parse(written)
  Envelope {
    number: header.number,
    is_guess: header.is_guess(lines),
    sender: fields.sender_in(headers),
    stamp: fields.stamp_in(headers),
    subject: fields.subject_in(headers),
    id: first_id(headers, "message-id"),
    reply_to: first_id(headers, "in-reply-to"),
    routing: read_routing(headers),
    body: without_blank_ends(decoding.body_text(headers, written, body, is_source)),
  }
}

fn read_routing(headers: mime.Headers) -> Routing {
  references = ids_in(headers, "references")
  Routing {
    from: mailbox.read_field(headers.get("from") else []),
    reply_to: mailboxes_in(headers, "reply-to"),
    to: mailboxes_in(headers, "to"),
    cc: mailboxes_in(headers, "cc"),
    references: if references.is_empty() { ids_in(headers, "in-reply-to") } else { references },
  }
}

fn mailboxes_in(headers: mime.Headers, field: Str) -> List<Mailbox> {
  headers.get_all(field).flat_map(value => mailbox.read_field(value))
}

fn ids_in(headers: mime.Headers, field: Str) -> List<Text> {
  mime.parse_message_ids(headers.get(field) else [])
}

fn first_id(headers: mime.Headers, field: Str) -> Text? { copy ids_in(headers, field).first() }
