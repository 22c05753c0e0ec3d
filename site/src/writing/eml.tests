import extra/mime
import ../testing/helpers { reply_header }
import ./header { Edits }

fn written(header: Header, body: Str) -> Text {
  write(header, body, Clock.now()) else panic("an entry isn't an address")
}

fn has_entries(message: mime.Part, field: Str, entries: [Mailbox]) -> Bool {
  found = mime.parse_mailboxes_strict(message.headers.get(field) else [])
  found.map(each => (copy each.name, copy each.address))
    == entries.map(each => (copy each.name, copy each.address))
}

test "a body is never encoded, and is declared binary if a line is too long for 8bit" {
  (size, encoding) = each((998, "8bit"), (999, "binary"))
  long = "x".repeat(size)
  expect written(reply_header("From: a@x.org"), "> +\té = 1;  \n.\nFrom me\n{long}\n")
    .ends_with("Encoding: {encoding}\r\n\r\n> +\té = 1;  \r\n.\r\nFrom me\r\n{long}\r\n")
}

test "empty fields are omitted" {
  expect written(reply_header("No header."), "a\n").starts_with("From: Me <Me@x.org>\r\nDate: ")
  expect written(reply_header("No header.", sender: Mailbox("Me", "")), "a\n").starts_with("Date: ")
}

table Scrap    | spelling: Str {
  word         | "Bo"
  space        | " "
  comma        | ", "
  quote        | "\""
  backslash    | "\\"
  comment      | "(x"
  group        | "all:;"
  accents      | "Zoë Пётр 王"
  address      | "<eve@x.org>"
  bare_address | "eve@x.org"
  field        | "\r\nBcc: eve@x.org"
  body         | "\n\n"
  separator    | "\u{2028}"
  encoded      | "=?UTF-8?Q?=0ABcc:_eve@x.org?="
  long         | "xxxxxxxxxxxxxxxxxxxxxxxxxxxxxxxxxxxxxxxxxxxxxxxxxxxxxxxxxxxxxxxxxxxxxx"
}

fn spell(scraps: [Scrap]) -> Text { scraps.map(scrap => scrap.spelling).join("") }

test "whatever is pasted or typed, a mail program reads just the header that the page shows" (
  pasted: List<Scrap>,
  typed: List<Scrap>,
  entry: List<Scrap>?,
) {
  hidden = "=?UTF-8?B?{codec.base64(spell(pasted))}?="
  header = reply_header(
    "From: {hidden} <a@x.org>\nCc: {hidden} <b@x.org>, c@x.org\nSubject: {hidden}\nMessage-ID: <1@x>",
    edits: Edits {
      to: entry.map(scraps => [spell(scraps)].list()),
      subject: entry.map(_ => spell(typed)),
    },
    sender: Mailbox(spell(typed), "me@x.org"),
  )

  expect (write(header, "a\n", Clock.now()) is none) == not header.mistakes().is_empty()
  text = write(header, "a\n", Clock.now()) else return
  (message, flaws) = mime.parse(text.bytes, mime.Limits {})
  expect flaws.is_empty() and message.body == "a\r\n"
  expect text.lines().all(line => line.size <= 998)
  names = message.headers.fields().map(field => "{field.name}:")
  expect names == Name.all.map(name => "{name.label}").filter(label => names.has(label))
  expect header.from is some(sender) and has_entries(message, "from", [sender])
  expect has_entries(message, "to", header.to) and has_entries(message, "cc", header.cc)
  expect (message.headers.get_text("subject") else "") == header.subject
}

test "long names, subjects and lists are folded" {
  long = "é".repeat(600)
  many = List.filled_by(99, at => "<{at}@x.org>")
  header = reply_header(
    "From: {long} <a@x.org>\nCc: {many.join(",")}\nSubject: {"x".repeat(2000)}\nReferences: {many.join("")}\nMessage-ID: <1@x>"
  )
  expect written(header, "a\n").lines().all(line => line.size <= 76)
}
