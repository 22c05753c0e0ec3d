// Turns what was sent into text. A file's bytes are decoded once, before they're saved, and each
// email's body is decoded whenever it's read.
import extra/mime
import ./dividers { starts_patch }
import ./fields { text_in }
import ./raw_text { join_lines, without_blank_ends }

// The emails in one mbox can have different charsets. A line that isn't UTF-8 is in the one that
// was last named, or else most often Latin-1.
pub fn file_text(bytes: [u8]) -> Text {
  var text = "", content_type = "text/plain"
  for line in bytes.split('\n') {
    if line.utf8() is some(valid) {
      text.add(valid)
      if valid.lower_ascii().cut_text("charset=").1 is some(charset) {
        content_type = if charset.contains("utf-") {
          "text/plain"
        } else {
          "text/plain; charset={charset}"
        }
      }
    } else {
      text.add(mime.decode_web_page_lossy(line, content_type))
    }

    text.add("\n")
  }

  text
}

// `headers` is what `fields` say. A file is an email's source, but anything else may have been
// decoded before it was copied.
pub fn body_text(headers: mime.Headers, fields: Str, body: Str, is_file: Bool) -> Text {
  if is_encoded(headers) { decode(fields, body, is_file) } else { unstuff(headers, body) }
}

// Any other body was decoded on its way to the clipboard, whatever charset its header names.
fn is_encoded(headers: mime.Headers) -> Bool {
  headers.content_type() != "text/plain"
    or headers.transfer_encoding() is :base64 | :quoted_printable
}

fn decode(fields: Str, body: Str, is_file: Bool) -> Text {
  source = "{fields}{body}"
  (message, _) = mime.parse(source.bytes, mime.Limits {})
  if not is_file and not message.is_multipart and not fits_encoding(message) { return body }

  // Someone copied the header of a multipart email, but only the text of its body.
  if message.is_multipart and message.parts.is_empty() { return body }
  plain_text(message, is_file)
}

// An email that has only HTML gives no text. A patch that git wrote is read even if it's attached,
// and so is an email.
fn plain_text(message: mime.Part, is_file: Bool) -> Text {
  parts =
    message.body_parts("text/plain").filter(part => part.headers.content_type() == "text/plain")
  texts = parts.map(part => text_of(part, is_file))
  patches = message.attachments()
    .map(part => text_of(part, is_file))
    .filter(text => starts_patch(text.cut('\n').0))
  emails =
    message.attachments().flat_map(part => part.parts.filter_map(each => quote(each, is_file)))
  (texts + patches.filter(patch => not texts.has(patch)) + emails).join("\n")
}

// Writes an attached email as a quotation under a byline.
fn quote(email: mime.Part, is_file: Bool) -> Text? {
  (sender, date) = (try text_in(email.headers, "from"), text_in(email.headers, "date") else "")
  body = without_blank_ends(plain_text(email, is_file))
  if body.is_empty() { return none }
  "\nFrom: {sender}\nDate: {date}\n\n{body.lines().map(line => "> {line}\n").join("")}"
}

// A paste is text already, so only a part that's all ASCII can still be in its own charset.
fn text_of(part: mime.Part, is_file: Bool) -> Text {
  if not is_file and not fits_encoding(part) { return part.body.utf8_lossy() }
  is_decoded = part.headers.transfer_encoding() == :identity and part.body.any(byte => byte >= 0x80)
  text = if is_decoded { part.body.utf8_lossy() } else { part.text_lossy() }
  unstuff(part.headers, text.replace("\r\n", "\n"))
}

// Whether a body is valid in the encoding that its header names. The library lets through more than
// RFC 2045 does, such as "addr=ffff" or spaces in base64, which are just what decoded text has.
fn fits_encoding(part: mime.Part) -> Bool {
  is_spelled_right = match part.headers.transfer_encoding() {
    :base64 => part.body.split('\n').list().all(line => line.words().list().size <= 1)
    :quoted_printable => part.body.all(byte => byte < 0x80)
      and part.body.split('=').list()[1..].all(rest => {
        rest.cut('\n').0.first_items(2).all(byte => byte is not 'a'..='f')
      })
    else => return true
  }

  bytes = part.decoded_body_strict() catch _ { return false }
  charset = part.headers.param_lossy("content-type", "charset") else ""
  is_spelled_right and (not charset.equals_no_case_ascii("utf-8") or bytes.utf8() is not none)
}

// Flowed text has one more space before each line that begins with one (RFC 3676).
fn unstuff(headers: mime.Headers, text: Str) -> Text {
  format = headers.param_lossy("content-type", "format") else return text
  if not format.equals_no_case_ascii("flowed") { return text }
  join_lines(text.lines().map(line => line.trim_prefix(" ")))
}
