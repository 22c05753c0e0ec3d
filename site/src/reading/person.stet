// Someone who wrote an email, as a header or an attribution line names them.
import unicode

// Either part may be empty, since attribution lines often give only one.
pub data Person { name: Text = "", address: Text = "" }

const name_wrapping = ascii_set(" \t\"',*")

// Tidies a name as it was written, so that "Okafor, Ngozi" and "Ngozi Okafor" are one person.
pub fn Person.new(name: Str, address: Str = "") -> Person {
  // A list that rewrites From gives all its members the same address.
  (own_name, list) = name.cut_text(" via ")
  Person {
    name: tidy_name(own_name),
    address: if list is none { address.lower_ascii() } else { "" },
  }
}

fn tidy_name(written: Str) -> Text {
  name = written.cut_text(" (").0.trim_chars(name_wrapping)
  if name.has('@') { return "" }
  if name.cut_text(", ") is (family, some(given)) and not family.has(' ') {
    return "{given} {family}"
  }

  name
}

// Reads "Ngozi Okafor <ngozi@example.org>", or either part by itself.
pub fn Person.read(text: Str) -> Person? {
  (before, address, _) = cut_address(text)
  person = Person(before, address: address)
  if person.label().is_empty() { none } else { person }
}

// Returns what comes before the first address in `text`, that address, and what comes after it.
pub fn cut_address(text: Str) -> (Str, Str, Str) {
  for (opener, closer) in [("<", ">"), ("[mailto:", "]"), ("(", ")")] {
    if text.cut_text(opener) is (before, some(rest))
        and rest.cut_text(closer) is (inside, some(after))
        and inside.has('@') {
      return (before, inside.cut('<').0.trim(), after)
    }
  }

  for word in text.words() {
    if word.has('@') and word.size > 2 and text.cut_text(word) is (before, some(after)) {
      return (before, word.trim_chars(name_wrapping), after)
    }
  }

  (text, "", "")
}

pub fn Person.label(self) -> Str {
  if @name.is_empty() { @address } else { @name }
}

// People write from several addresses, and sign with several names, so one match is enough. But a
// bug tracker sends everyone's words from one address, and then only their names tell them apart.
pub fn Person.is_same(self, other: Person) -> Bool {
  if not @address.is_empty() and @address == other.address {
    return not are_unrelated(@name, other.name)
  }

  not @name.is_empty() and unicode.name_key(@name) == unicode.name_key(other.name)
}

// Names can be compared only if they're in the same script.
fn are_unrelated(a: Str, b: Str) -> Bool {
  if a.is_empty() or b.is_empty() or has_latin(a) != has_latin(b) { return false }
  (ours, theirs) = (unicode.name_key(a), unicode.name_key(b))
  not unicode.words(ours)
    .any(x => unicode.words(theirs).any(y => x.starts_with(y) or y.starts_with(x)))
}

fn has_latin(name: Str) -> Bool { name.bytes.any(byte => byte is 'a'..='z' | 'A'..='Z') }

// Some programs credit a quotation with a first name only.
pub fn Person.could_be(self, other: Person) -> Bool {
  @is_same(other) or is_first_name_of(@name, other.name) or is_first_name_of(other.name, @name)
}

fn is_first_name_of(short: Str, full: Str) -> Bool {
  not short.is_empty() and unicode.equals_no_case(short, full.cut(' ').0)
}

// A name alone and an address alone may well be the same person.
pub fn Person.differs_from(self, other: Person) -> Bool {
  can_compare = (not @name.is_empty() and not other.name.is_empty())
    or (not @address.is_empty() and not other.address.is_empty())
  can_compare and not @could_be(other)
}

pub fn looks_like_name(text: Str) -> Bool {
  words = unicode.words(text)
  1 <= words.size <= 4
    and words.all(is_capitalized)
    and text.chars.all(char => unicode.is_letter(char) or char is ' ' | '-' | '.' | '\'')
}

fn is_capitalized(word: Str) -> Bool {
  first = word.char_list().first() else return false
  unicode.is_letter(first) and not unicode.is_lower(first)
}
