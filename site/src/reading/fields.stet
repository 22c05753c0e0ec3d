// Reads the lines of a header, wherever it stands.
import extra/mime
import ./person { Person }
import ./stamp { Stamp }

// A line, cut at its first colon. Both parts are empty if it has none.
pub type Field { label: Str, pub readonly value: Str }

pub fn Field.new(line: Str) -> Field {
  (label, some(value)) = line.cut(':') else return Field { label: "", value: "" }
  Field { label, value }
}

// Returns the name, in lower case, if an email's source could have this field.
pub fn Field.name(self) -> Text? {
  // A mail filter may put its host in a field's name, as in "X-example.org-MailScanner".
  is_plain = @label.bytes.all(byte => {
    byte is 'a'..='z' | 'A'..='Z' | '0'..='9' | '-' | '_'
      or (byte == '.' and @label.starts_with("X-"))
  })

  if is_plain and not @label.is_empty() { @label.lower_ascii() } else { none }
}

// Outlook copies a few fields for people to read, so they're translated, and may be "*bold*".
pub type Meaning = sender | date | other

const emphasis = ascii_set(" *")

pub fn Field.outlook_meaning(self) -> Meaning? {
  match @label.trim_chars(emphasis) {
    "From" | "Von" | "De" => :sender
    "Sent" | "Date" | "Gesendet" | "Datum" | "Envoyé" | "Enviado" => :date
    "To" | "Cc" | "Subject" | "An" | "Betreff" | "À" | "Objet" | "Para" | "Asunto" => :other
    else => none
  }
}

pub fn Field.outlook_value(self) -> Str { @value.trim_chars(emphasis) }

// Whether this line could carry on the field above it.
pub fn is_folded(line: Str) -> Bool { line.get(0) is some(' ' | '\t') and not line.is_blank() }

pub fn could_be_in_header(line: Str) -> Bool { Field(line).name() is not none or is_folded(line) }

pub fn names_in(lines: [Str]) -> List<Text> { lines.filter_map(line => Field(line).name()) }

// Whether a header has no field but From and Date, as a byline has.
pub fn is_bare(lines: [Str]) -> Bool { names_in(lines).all(name => name is "from" | "date") }

// Unfolds the fields, each of whose lines ends with a line break, so that they can be decoded.
pub fn parse(header: Str) -> mime.Headers { mime.Headers.parse("{header}\n".bytes) }

// An encoded field can hide a line break, which would start a line of its own in a reply.
pub fn text_in(headers: mime.Headers, field: Str) -> Text? {
  (try headers.get_text(field)).replace("\r", " ").replace("\n", " ")
}

pub fn sender_in(headers: mime.Headers) -> Person? { Person.read(text_in(headers, "from") else "") }

pub fn stamp_in(headers: mime.Headers) -> Stamp? {
  date = text_in(headers, "date") else text_in(headers, "sent") else ""

  // An archive's page has a link after the date.
  Stamp.read(date.cut('[').0.trim())
}

pub fn subject_in(headers: mime.Headers) -> Text { (text_in(headers, "subject") else "").trim() }
