// Reads an attribution, such as "On 3 March 2026, Ngozi Okafor wrote:".
import unicode
import ./person { Person, cut_address, looks_like_name }
import ./prose { ends_sentence }
import ./stamp { Stamp }

// It's a guess if no marker shows that the words below were quoted, and aren't the sender's own.
pub data Credit { person: Person, stamp: Stamp? = none, is_guess: Bool = false }

// The name that a reply from this page gives to an unattributed speaker.
pub const nobody = "Someone"

const openers: List<Text> = ["On ", "At ", "Am ", "Le ", "El ", "Il ", "Em ", "Op ", "Den ", "在 "]

const closing_verbs: List<Text> = [
  "wrote", "writes", "a écrit", "escribió", "ha scritto", "escreveu", "napisał", "пишет", "写道",
]

// What can come between an address and the verb.
const after_address: List<Text> = ["on ", "于", "<mailto:"]

const middle_verbs: List<Text> = [" schrieb ", " schreef ", " skrev "]

// These can follow the last number of a date, and aren't the start of a name.
const date_endings: List<Text> = [
  "AM", "PM", "am", "pm", "Uhr", "UTC", "GMT", "CET", "CEST", "PST", "PDT", "EST", "EDT", "BST",
]

// The only words in lower case that a program puts among its dates and names.
const linking_words: List<Text> = ["on", "at", "am", "pm", "via", "behalf", "of"]

const separators = ascii_set(" ,[]")

pub fn Credit.read(sentence: Str) -> Credit? {
  if sentence.strip_prefix("Quoting ") is some(rest) { return read_quoting(rest.trim_suffix(":")) }
  bare =
    (try (sentence.strip_suffix(":") else sentence.strip_suffix("："))).trim_suffix("\u{a0}").trim()
  for verb in closing_verbs {
    if bare.strip_suffix(verb) is some(rest) { return read_date_and_name(rest.trim()) }
  }

  for verb in middle_verbs {
    if bare.cut_text(verb) is (start, some(name)) {
      return Credit {
        person: try Person.read(name),
        stamp: try read_stamp(try strip_opener(start)),
      }
    }
  }

  (name, some(date)) = bare.cut_text(" wrote on ") else return none
  Credit { person: try read_named(name), stamp: read_stamp(date) }
}

// "Bob wrote:" could be an ordinary sentence, but one with a date or an address is a program's.
pub fn Credit.is_formal(self) -> Bool { @stamp is not none or not @person.address.is_empty() }

// Whether `start` could be the first part of an attribution that carries on in the line `next`.
pub fn could_be_wrapped(start: Str, next: Str) -> Bool {
  // Tags and signatures end with an address too, so what follows has to be an attribution's end.
  if start.ends_with(">") {
    return (closing_verbs + after_address).any(end => next.starts_with(end))
  }

  opens_with_date(start)
    and not opens_with_date(next)
    and (not ends_sentence(start) or ends_in_initial(start))
    and (start.has(':') or not is_wordy(start) or Credit.read(next) is none)
}

fn opens_with_date(text: Str) -> Bool {
  strip_opener(text) is not none and text.bytes.count(byte => byte.is_digit()) >= 4
}

// Whether all that follows the date is a name, as far as an initial. "We chose plan B." isn't.
fn ends_in_initial(text: Str) -> Bool {
  words = text.words().list()
  name = words[1 + (words.find_last_where(starts_with_number) else return false)..]
  name.last() is some(last) and is_initials(last) and name.all(word => {
    not is_lower_case(word) or linking_words.has(word) or middle_verbs.has(" {word} ")
  })
}

// As in "B.", "A.B." or "J.-P.".
fn is_initials(word: Str) -> Bool {
  letters = word.strip_suffix(".") else return false
  word is not "A.M." | "P.M." and letters.split('.').list().all(letter => {
    letter.trim_chars(ascii_set("-\"")).char_list() is [only] and unicode.is_upper(only)
  })
}

// Whether this is part of someone's sentence, and not just a date or a name.
fn is_wordy(text: Str) -> Bool {
  words = text.words().list().map(word => word.trim_chars(separators))
  words.count(word => is_lower_case(word) and not linking_words.any(link => link == word)) >= 2
}

fn is_lower_case(word: Str) -> Bool {
  not word.is_empty() and word.bytes.all(byte => byte is 'a'..='z')
}

fn strip_opener(text: Str) -> Str? {
  opener = try openers.first_where(opener => text.starts_with(opener))
  text.strip_prefix(opener)
}

// As in "Quoting Ngozi Okafor (2026-03-03 09:14:02)".
fn read_quoting(rest: Str) -> Credit? {
  if rest.cut_last_text(" (") is (name, some(date))
      and read_stamp(date.trim_suffix(")")) is some(stamp) {
    return Credit { person: try read_named(name), stamp }
  }

  Credit { person: try read_named(rest) }
}

fn read_date_and_name(text: Str) -> Credit? {
  dated = strip_opener(text) else return Credit { person: try read_named(text.trim_prefix("* ")) }
  (before, address, after) = cut_address(dated)
  if is_wordy(after) { return none }
  words = before.words().list()
  var date_size = 1 + (try words.find_last_where(starts_with_number))
  while words.get(date_size) is some(word) and date_endings.has(word.trim_suffix(",")) {
    date_size += 1
  }

  name = words[date_size..].map(word => "{word}").join(" ")
  date = words[..date_size].map(word => "{word}").join(" ")
  person = Person(name, address: address)
  is_plausible = not address.is_empty() or looks_like_name(person.name) or is_full_date(date)
  if person.label().is_empty() or not is_plausible { return none }
  Credit { person, stamp: try read_stamp(date) }
}

fn is_full_date(date: Str) -> Bool { Stamp.read(date.trim_chars(separators))?.clock is not none }

fn read_named(text: Str) -> Person? {
  person = try Person.read(text)
  if person.address.is_empty() {
    is_sentence = ["I", "You", "As", "So", "And", "But", "The"].has(person.name.cut(' ').0)
    if is_sentence or not looks_like_name(person.name) { return none }
  } else if person.name.count(" ") > 4 or is_wordy(cut_address(text).2) {
    return none
  }

  person
}

fn read_stamp(date: Str) -> Stamp? {
  if date.bytes.count(byte => byte.is_digit()) < 3 { return none }
  Stamp.read(date.trim_chars(separators))
}

fn starts_with_number(word: Str) -> Bool {
  word.trim_start_chars(ascii_set("+-(")).get(0) is some('0'..='9') or word.starts_with("GMT")
}
