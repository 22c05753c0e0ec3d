// Writes a reply as an email (RFC 5322). Stet's own writer needs a From, and chooses how the body
// is encoded.
import codec
import zone
import ../reading/mailbox { Mailbox }
import ./header { Header }

const fold_width = 76
const max_line_size = 998

// An encoded word of this many bytes fits on a line after "Subject: ".
const max_encoded_size = 39

// A word of this size fits within `max_line_size`, even if all of it has to be escaped.
const max_plain_size = 400

table Name     | label: Str {
  from         | "From:"
  to           | "To:"
  cc           | "Cc:"
  subject      | "Subject:"
  in_reply_to  | "In-Reply-To:"
  references   | "References:"
  date         | "Date:"
  version      | "MIME-Version:"
  content_type | "Content-Type:"
  encoding     | "Content-Transfer-Encoding:"
}

// A field can be folded between any two of its words, and is omitted if it has none.
type Field { name: Name, words: List<Text> }
  claim are_one_line(@words)

// Returns none if an entry of the header isn't an address.
pub fn write(header: Header, body: Str, now: Moment) -> Text? {
  is_binary =
    body.has('\r') or body.bytes.has(0) or body.lines().any(line => line.size > max_line_size)
  fields = [
    Field {
      name: :from,
      words: if header.from is some(me) { try address_words([me]) } else { [] },
    },
    Field { name: :to, words: try address_words(header.to) },
    Field { name: :cc, words: try address_words(header.cc) },
    Field { name: :subject, words: text_words(header.subject) },
    Field {
      name: :in_reply_to,
      words: if header.in_reply_to is some(id) { ["<{id}>"] } else { [] },
    },
    Field { name: :references, words: header.references.map(id => "<{id}>") },
    Field { name: :date, words: text_words(zone.format("%a, %-d %b %Y %T +0000", now)) },
    Field { name: :version, words: ["1.0"] },
    Field { name: :content_type, words: ["text/plain; charset=utf-8"] },
    Field { name: :encoding, words: [if is_binary { "binary" } else { "8bit" }] },
  ]

  "{header_lines(fields).join("\r\n")}\r\n\r\n{body.replace("\n", "\r\n")}"
}

spec fn is_one_line(text: [u8]) -> Bool {
  every byte in text { byte != '\r' and byte != '\n' }
}

spec fn are_one_line(texts: [Text]) -> Bool {
  every text in texts { is_one_line(text) }
}

spec fn opens_properly(line: [u8]) -> Bool {
  line.starts_with(" ") or any name: Name { line.starts_with(name.label) }
}

fn header_lines(fields: [Field]) -> List<Text> {
  // Nothing can add a field, since each line opens one of ours or carries on the line above.
  claim every line in result { is_one_line(line) and opens_properly(line) }

  var lines = List<Text>()
  for field in fields {
    var line: Text = field.name.label
    for at, word in field.words {
      if at > 0 and not word.is_empty() and line.size + 1 + word.size > fold_width {
        lines.push(replace(edit line, ""))
      }

      line.add(" {word}")
    }

    if not field.words.is_empty() { lines.push(line) }
  }

  lines
}

fn address_words(entries: [Mailbox]) -> List<Text>? {
  claim if result is some(all) { are_one_line(all) }

  var words = List<Text>()
  for at, entry in entries {
    address = (try entry.checked()).smtp_text()
    comma = if at + 1 < entries.size { "," } else { "" }
    if entry.name.is_empty() {
      words.push("{address}{comma}")
    } else {
      words.append(name_words(entry.name))
      words.push("<{address}>{comma}")
    }
  }

  words
}

fn name_words(name: Str) -> List<Text> {
  claim are_one_line(result)

  if not is_plain(name) { return encoded_words(name) }
  is_bare =
    name.bytes.all(byte => byte is 'a'..='z' | 'A'..='Z' | ' ' | '-') and not name.contains("  ")
  if is_bare { [name] } else { [mailbox.quote(name)] }
}

fn text_words(text: Str) -> List<Text> {
  claim are_one_line(result)

  if text.is_empty() { return [] }
  words = text.split(' ').list().map(word => "{word}")
  if words.all(word => is_plain(word)) { words } else { encoded_words(text) }
}

// A mail program would decode what follows "=?", and could find a line break there.
fn is_plain(text: Str) -> Bool {
  text.size <= max_plain_size
    and text.bytes.all(byte => byte is ' '..='~')
    and not text.contains("=?")
}

// RFC 2047. No character is split between two words.
fn encoded_words(text: Str) -> List<Text> {
  claim are_one_line(result)

  var words = List<Text>(), rest = text
  while not rest.is_empty() {
    start = rest.first_bytes(max_encoded_size)
    words.push("=?UTF-8?B?{codec.base64(start)}?=")
    rest = rest[start.size..]
  }

  words
}
