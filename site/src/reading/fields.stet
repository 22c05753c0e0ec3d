// The lines of a header, wherever it stands.
import extra/mime

// Returns the name, in lower case, of the field that this line starts.
pub fn field_name(line: Str) -> Text? {
  (name, some(_)) = line.cut(':') else return none

  // A mail filter may put its host in a field's name, as in "X-example.org-MailScanner".
  is_plain = name.bytes.all(byte => {
    byte is 'a'..='z' | 'A'..='Z' | '0'..='9' | '-' | '_'
      or (byte == '.' and name.starts_with("X-"))
  })

  if is_plain and not name.is_empty() { name.lower_ascii() } else { none }
}

// Whether this line could carry on the field above it.
pub fn is_folded(line: Str) -> Bool { line.get(0) is some(' ' | '\t') and not line.is_blank() }

// An encoded field can hide a line break, which would start a line of its own in a reply.
pub fn text_in(headers: mime.Headers, field: Str) -> Text? {
  (try headers.get_text(field)).replace("\r", " ").replace("\n", " ")
}
