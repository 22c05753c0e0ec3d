// One line of an email's body, and what the stages have found out about it.
import unicode
import ./credit { Credit }
import ./dividers { is_scissors }

// No real email goes deeper, and a row of thousands of signs would keep the page busy for minutes.
// Any further signs are kept as text.
pub const deepest = 200

pub type Role = blank | prose | code | attribution | signature | snip

// How rewrapping broke a line. A `spilled` one has the end of the line above, and too few markers.
// A `refilled` one was wrapped with its markers as if they were words, and `markers` has their
// positions among its words.
pub type Damage = spilled | refilled(markers: List<Int>)

// The stages can change a line's depth and role, but not its marker or its text. That's how code
// keeps its spacing.
pub type Line {
  pub readonly marker: Text,
  pub readonly text: Text,
  // The depth that the marker shows, before any stage has corrected it.
  pub readonly marked_depth: Size,
  // No stage may set a line of a patch aside, or make it prose.
  pub readonly is_patch: Bool = false,
  pub depth: Size,
  pub role: Role,
  // On the first line of an attribution, this says who wrote the quotation one layer deeper.
  pub credit: Credit? = none,
  pub damage: Damage? = none,
  // The reader has said what this line is, and no stage may overrule her.
  pub is_corrected: Bool = false,
}
  claim is_marker(@marker)

// A marker has only `>` signs and the spaces that go with them. It takes at most one space after
// its last sign, so it can't swallow an indent.
spec fn is_marker(marker: [u8]) -> Bool {
  marker.all(byte => byte == '>' or byte == ' ')
    and (marker.is_empty() or marker.ends_with(">") or marker.ends_with("> "))
}

// Takes up to `max_depth` quote signs off the front of `raw`. Most mail programs put a space after
// the last sign, and `is_padded` says that this one did.
pub fn Line.new(raw: Str, max_depth: Int = deepest, is_padded: Bool = true) -> Line {
  claim result.marker + result.text == raw
  claim not result.is_patch

  var end: Size = 0, depth: Size = 0
  while depth < max_depth and next_sign(raw, end) is some(at) {
    end = at + 1
    depth += 1
  }

  // An mbox file writes ">From " for a line that begins with "From ", which isn't a quotation.
  if is_padded and depth > 0 and raw[end..].starts_with("From ") { depth -= 1 }
  if is_padded and end > 0 and raw.get(end) == ' ' { end += 1 }

  text = raw[end..]
  role: Role = if unicode.trim(text).is_empty() { :blank } else { :prose }
  Line { marker: raw[..end], text, marked_depth: depth, depth, role }
}

// A sign that's further off than a mail program would put it belongs to the text, as do ">= "
// and ">8------".
fn next_sign(raw: Str, from: Size) -> Size? {
  var at = from
  if raw.get(at) == ' ' { at += 1 }
  if from > 0 and raw.get(at) == ' ' { at += 1 }
  if raw.get(at) != '>' { return none }
  rest = raw[at..]
  if rest.starts_with(">= ") or (rest.starts_with(">8") and is_scissors(rest)) { none } else { at }
}

pub fn Line.mark_as_patch(edit self) {
  @is_patch = true
  @role = :code
}

// What every stage has to leave as it was, once the patches have been recognized.
pub spec fn is_intact(before: Line, after: Line) -> Bool {
  after.marker == before.marker
    and after.text == before.text
    and after.is_patch == before.is_patch
    and if before.is_patch and before.role == :code { after.role == :code }
}

pub spec fn are_intact(before: [Line], after: [Line]) -> Bool {
  after.size == before.size and every at, line in before { is_intact(line, after[at]) }
}

pub spec fn has_no_code(lines: [Line], start: Int, end: Int) -> Bool {
  every at, line in lines {
    if start <= at < end { line.role != :code }
  }
}

pub fn Line.raw(self) -> Text { @marker + @text }

// Whether the line holds something that a speaker said, as opposed to the packaging around it.
pub fn Line.is_speech(self) -> Bool { @role is :prose | :code }

// Whether the first line from `from` on that isn't blank is deeper than `depth`.
pub fn is_quote_next(lines: [Line], from: Int, depth: Int) -> Bool {
  lines[from..].first_where(line => line.role != :blank) is some(next) and next.depth > depth
}
