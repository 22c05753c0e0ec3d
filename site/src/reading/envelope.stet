// Splits a paste into emails, and reads their headers.
import extra/mime
import ./attributions { is_byline }
import ./decoding
import ./dividers { is_banner, is_scissors, is_separator, resembles_separator, starts_patch }
import ./fields { Field, is_bare, is_folded, names_in, parse, sender_in, stamp_in, subject_in }
import ./line { Line }
import ./mailbox { Mailbox }
import ./person { Person, cut_address }
import ./raw_text { join_lines, without_blank_ends }
import ./stamp { Stamp }

const max_name_words = 5

// What a reply needs from a header. Bcc isn't read, so it can't be copied. `references` has the
// In-Reply-To if there's no References.
pub data Routing {
  from: List<Mailbox> = [],
  reply_to: List<Mailbox> = [],
  to: List<Mailbox> = [],
  cc: List<Mailbox> = [],
  references: List<Text> = [],
}

// What's missing from a paste is none or empty, since people often copy only the body.
pub data Envelope {
  // The reader's choices are saved under this. It counts every header above, even one that's part
  // of a message, so that how one of those is read can't move a choice onto another email.
  number: Int,
  sender: Person? = none,
  stamp: Stamp? = none,
  subject: Text = "",
  id: Text? = none,
  reply_to: Text? = none,
  routing: Routing = Routing {},
  body: Text,
  // Its header could also be a byline whose quotation was cut.
  is_guess: Bool = false,
}

// A header that starts at some line. Its body starts at `end`.
data Header { start: Int, end: Int, number: Int, has_id: Bool, is_under_scissors: Bool }

// A file is an email's source. Anything else may have been decoded before it was copied.
//
// Older versions of the page didn't save which a text was. They split both alike, and ended every
// file with a line break, so such a text is still split as a paste and decoded as it was then.
pub fn split(paste: Str, is_file: Bool? = false) -> List<Envelope> {
  text = paste.trim_prefix("\u{feff}").replace("\r\n", "\n").replace("\r", "\n")
  lines = text.lines()
  headers = find_emails(lines, is_file else false)
  is_source = is_file else paste.ends_with("\n")
  var envelopes = List<Envelope>()
  opening = without_blank_ends(join_lines(lines[..(headers.first()?.start else lines.size)]))
  if not opening.is_blank() { envelopes.push(Envelope { number: 0, body: opening }) }
  for i, header in headers {
    end = headers.get(i + 1)?.start else lines.size
    (fields, body) =
      (join_lines(lines[header.start..header.end]), join_lines(lines[header.end..end]))
    envelopes.push(read(header.number, fields, body, is_source))
  }

  envelopes
}

// Returns the headers that start an email.
fn find_emails(lines: [Str], is_file: Bool) -> List<Header> {
  headers = find_headers(lines)
  opening = lines.first_where(line => not line.is_blank()) else ""
  needs_id = headers.first() is some(first) and first.number == 0 and first.has_id
  headers.filter(header => {
    if header.number == 0 { return true }

    // Git's line separates emails only in a series of patches.
    is_git = lines[header.start - 1..=header.start].any(starts_patch)
    if is_git and not starts_patch(opening) { return false }
    if is_file {
      return is_git or (resembles_separator(opening) and is_separator(lines[header.start]))
    }

    not header.is_under_scissors
      and (header.has_id or not needs_id)
      and (is_git or not introduces_quotation(lines, header))
  })
}

fn find_headers(lines: [Str]) -> List<Header> {
  var headers = List<Header>(), at = 0, previous: Str? = none
  while at < lines.size {
    end = fields_end(lines, at)
    is_quoted = previous is some(above) and is_banner(above)
    if not is_quoted and is_email_header(lines[at..end], is_first: previous is none) {
      number = if previous is none { 0 } else { (headers.last()?.number else 0) + 1 }
      headers.push(Header {
        start: at,
        end,
        number,
        has_id: lines[at..end].any(line => Field(line).name() == "message-id"),
        is_under_scissors: is_scissors(previous else "") and not resembles_separator(lines[at]),
      })
    }

    next = max(end, at + 1)
    if not lines[next - 1].is_blank() { previous = lines[next - 1] }
    at = next
  }

  headers
}

// Returns the end of the run of fields that begins at `start`, which may have an mbox's From line.
fn fields_end(lines: [Str], start: Int) -> Int {
  var end = start
  if resembles_separator(lines[start]) { end += 1 }
  while lines.get(end) is some(line) {
    if Field(line).name() is none and not (end > start and is_folded(line)) { break }
    end += 1
  }

  end
}

// Further down a paste, a From line by itself names a patch's author, and one with Sent is
// Outlook's way of quoting.
pub fn is_email_header(lines: [Str], is_first: Bool) -> Bool {
  names = names_in(lines)
  if not names.has("from") or (names.size == 1 and is_sentence(lines)) { return false }
  is_first or (not names.has("sent") and (names.has("date") or names.has("subject")))
}

// As in "From: what I can tell, the lock is never taken."
fn is_sentence(field: [Str]) -> Bool {
  Field(field[0]).name() == "from"
    and field[0]["from:".size..].words().list().size > max_name_words
    and cut_address(join_lines(field)).1.is_empty()
}

fn introduces_quotation(lines: [Str], header: Header) -> Bool {
  gap = lines[header.end..].find_where(raw => Line(raw).role != :blank) else return false
  is_byline(lines[header.start..=header.end + gap].map(raw => Line(raw)))
}

fn read(number: Int, header: Str, body: Str, is_file: Bool) -> Envelope {
  fields = if resembles_separator(header.cut('\n').0) { header.cut('\n').1 else "" } else { header }
  headers = parse(fields)
  Envelope {
    number,
    is_guess: number > 0 and fields == header and is_bare(header.lines()),
    sender: sender_in(headers),
    stamp: stamp_in(headers),
    subject: subject_in(headers),
    id: first_id(headers, "message-id"),
    reply_to: first_id(headers, "in-reply-to"),
    routing: read_routing(headers),
    body: without_blank_ends(decoding.body_text(headers, fields, body, is_file)),
  }
}

fn read_routing(headers: mime.Headers) -> Routing {
  references = ids_in(headers, "references")
  Routing {
    from: mailbox.read_field(headers.get("from") else []),
    reply_to: mailboxes_in(headers, "reply-to"),
    to: mailboxes_in(headers, "to"),
    cc: mailboxes_in(headers, "cc"),
    references: if references.is_empty() { ids_in(headers, "in-reply-to") } else { references },
  }
}

fn mailboxes_in(headers: mime.Headers, field: Str) -> List<Mailbox> {
  headers.get_all(field).flat_map(value => mailbox.read_field(value))
}

fn ids_in(headers: mime.Headers, field: Str) -> List<Text> {
  mime.parse_message_ids(headers.get(field) else [])
}

fn first_id(headers: mime.Headers, field: Str) -> Text? { copy ids_in(headers, field).first() }
