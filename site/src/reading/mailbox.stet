// One entry of an address field, as it was written.
import smtp
import unicode
import extra/mime

// An entry that isn't an address is kept whole in `address`, so that it can be pointed out.
// Two entries with the same `lowered` are one address.
pub type Mailbox { pub readonly name: Text, pub readonly address: Text, pub readonly lowered: Text }

const specials = ascii_set("()<>[]:;@\\,\"")

// Outside quotation marks, one of these means that two entries have run together.
const address_signs = ascii_set("<>@\"")

pub fn Mailbox.new(name: Str, address: Str) -> Mailbox {
  plain = one_line(address)
  Mailbox { name: one_line(name), address: plain, lowered: unicode.lower(plain) }
}

// Makes a space of each control character, and of all else that some program takes for a line
// break.
pub fn one_line(text: Str) -> Text {
  var line = ""
  for char in text.chars {
    is_control = char is '\u{0}'..='\u{1f}' | '\u{7f}'..='\u{9f}' | '\u{2028}' | '\u{2029}'
    line.push_char(if is_control { ' ' } else { char })
  }

  line.trim()
}

// Reads a pasted field. The library stops at a "<" that isn't closed, so the rest is one bad entry.
pub fn read_field(value: [u8]) -> List<Mailbox> {
  var found = mime.parse_mailboxes_lossy(value).map(each => Mailbox(each.name, each.address))
  rest = value[(value.find_last('>') else 0)..]
  if rest.find('<') is some(at) { found.push(Mailbox("", rest[at..].utf8_lossy())) }
  found.filter(each => not each.address.is_empty())
}

// Reads one entry that was typed, or that `text` wrote.
pub fn Mailbox.read(entry: Str) -> Mailbox {
  whole = Mailbox("", entry)
  opened = whole.address.strip_suffix(">") else return whole
  (before, some(address)) = opened.cut_last('<') else return whole
  name = unquote(before.trim()) else return whole
  if address.is_blank() { whole } else { Mailbox(name, address) }
}

fn unquote(name: Str) -> Text? {
  if name.bytes.find_in(address_signs) is none { return name }
  var plain = "", is_escaped = false
  for char in (try (try name.strip_prefix("\"")).strip_suffix("\"")).chars {
    if char == '"' and not is_escaped { return none }
    is_escaped = char == '\\' and not is_escaped
    if not is_escaped { plain.push_char(char) }
  }

  plain
}

pub fn quote(name: Str) -> Text { "\"{name.replace("\\", "\\\\").replace("\"", "\\\"")}\"" }

pub fn Mailbox.text(self) -> Text {
  if @name.is_empty() { return @address }
  "{if @name.bytes.find_in(specials) is none { copy @name } else { quote(@name) }} <{@address}>"
}

// It's none if the entry isn't an address.
pub fn Mailbox.checked(self) -> smtp.Address? { smtp.Address.parse_international(@address) }
