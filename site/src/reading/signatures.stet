// The fourth stage, which sets aside signatures, sign-offs, lists' footers and marks such as
// "[snip]".
import ./code { paragraph_end }
import ./cut_marks { CutLine }
import ./line { Line, Role, are_intact }
import ./patches { is_dashes, is_version }
import ./person { looks_like_name }
import ./prose { ends_sentence }

// More than this after "-- " is likelier to be something that its writer wanted read.
const max_signature_lines = 12

// A bare "--" is also used as a divider, so it gets less room.
const max_doubtful_lines = 4

const farewells: List<Text> = [
  "thanks", "thank you", "many thanks", "thx", "cheers", "regards", "best", "best regards",
  "kind regards", "warm regards", "br", "sincerely", "yours",
]

// These are capitalized and stand alone as a name does, but they're the answer itself.
const verdicts: List<Text> = [
  "ack", "acked", "agreed", "applied", "done", "dropped", "fixed", "lgtm", "looks", "merged",
  "nack", "nak", "no", "noted", "ok", "okay", "pulled", "pushed", "queued", "reverted", "yes",
]

const footer_openers: List<Text> = [
  "Sent from my ",
  "Get Outlook for ",
  "To unsubscribe from this ",
]

const word_bytes = ascii_set_where(byte => byte is 'a'..='z' | '0'..='9')

// `first_names` are those of the people in this email, who may sign with nothing else.
pub fn mark(edit lines: [Line], first_names: [Text]) {
  // No line that's known to be a patch's is set aside.
  claim every at, line in old lines { line.role != :code or identical(lines[at], line) }
  claim are_intact(old lines, lines)

  for at in 0..lines.size {
    if lines[at].role != :prose { continue }
    if is_snip(lines, at) {
      lines[at].role = :snip
    } else if (signature_end(lines, at) else sign_off_end(lines, at, first_names)) is some(end) {
      for edit line in lines[at..end] {
        if line.role == :prose { line.role = :signature }
      }
    }
  }
}

// A line of only dots is a cut mark if it touches a quotation.
fn is_snip(lines: [Line], at: Int) -> Bool {
  found = CutLine.read(lines[at].text) else return false
  if found == :certain { return true }
  neighbors = [
    lines[..at].last_where(line => line.role != :blank)?.depth,
    lines[at + 1..].first_where(line => line.role != :blank)?.depth,
  ]
  neighbors.any(depth => (depth else 0) > lines[at].depth)
}

fn signature_end(lines: [Line], start: Int) -> Int? {
  text = lines[start].text
  if footer_openers.any(opener => text.starts_with(opener)) and starts_paragraph(lines, start) {
    end = paragraph_end(lines, start)
    return if end - start <= max_doubtful_lines and not text.ends_with(",") { end } else { none }
  }

  is_list_footer = text.starts_with("______")
    and lines.get(start + 1) is some(next)
    and next.text.contains("mailing list")
  if is_list_footer { return paragraph_end(lines, start) }
  if not is_dashes(text) { return none }

  rest = lines[start + 1..]
  size = rest.find_where(line => line.depth != lines[start].depth or line.role == :attribution)
    else rest.size
  signed = try signature_size(rest[..size], is_doubtful: text == "--")
  start + 1 + (if opens_changelog(rest[..size]) { 0 } else { signed })
}

// As in "v2: take the lock earlier" or "Changes since v1". Git's own "2.43.0" has no "v".
fn opens_changelog(below: [Line]) -> Bool {
  first = below.first_where(line => line.role != :blank) else return false
  text = first.text.trim_start_chars(ascii_set(" \t[(")).lower_ascii()
  word = text.bytes[..text.bytes.skip(0, word_bytes)]
  word == "changes"
    or word == "changelog"
    or (word.strip_prefix("v") is some(number) and number.parse_digits(10) is not none)
}

// `below` is all that the speaker has under two dashes. A signature ends where a patch starts.
fn signature_size(below: [Line], is_doubtful: Bool = false) -> Int? {
  limit = if is_doubtful { max_doubtful_lines } else { max_signature_lines }
  patch = below.find_where(line => line.role == :code)
  if below.count(line => line.is_speech()) <= limit { return patch else below.size }
  if is_version(below[0].text) { return 1 }

  // A long patch may have a description above it, which isn't part of the signature.
  above = below[..try patch]
  certain = if is_doubtful {
    0
  } else {
    above.find_where(line => line.role == :blank) else above.size
  }

  size = if above[certain..].any(describes_patch) { certain } else { above.size }
  if above[..size].count(line => line.is_speech()) <= limit { size } else { none }
}

fn describes_patch(line: Line) -> Bool {
  ends_sentence(line.text) or line.text.trim_end().ends_with(":") or line.text == "---"
}

// A sign-off is a farewell and a name, or just the first name of someone in the email.
fn sign_off_end(lines: [Line], start: Int, first_names: [Text]) -> Int? {
  if not starts_paragraph(lines, start) { return none }
  end = paragraph_end(lines, start)
  if end == start + 1 and first_names.has(bare_name(lines[start].text)) { return end }
  if not is_farewell(lines[start].text) { return none }

  has_gap = end == start + 1 and lines.get(end)?.role == Role.blank
  name_at = if has_gap { end + 1 } else { start + 1 }
  name = try lines.get(name_at)
  is_signed = name.role == :prose
    and name.depth == lines[start].depth
    and paragraph_end(lines, name_at) == name_at + 1
    and signed_name(name.text) is not none
  if is_signed { name_at + 1 } else { none }
}

fn starts_paragraph(lines: [Line], at: Int) -> Bool {
  at == 0 or not lines[at - 1].is_speech() or lines[at - 1].depth != lines[at].depth
}

fn is_farewell(text: Str) -> Bool {
  farewells.has(text.trim_chars(ascii_set(" \t,.!")).lower_ascii())
}

fn bare_name(text: Str) -> Str { text.trim_chars(ascii_set(" \t-~/")) }

// Returns the name on a line of a signature, if it's just a name.
pub fn signed_name(text: Str) -> Str? {
  name = bare_name(text.cut('<').0)
  is_verdict = verdicts.has(name.cut(' ').0.lower_ascii())
  if looks_like_name(name)
      and not is_farewell(name)
      and not is_verdict
      and not name.ends_with(".") {
    name
  } else {
    none
  }
}
