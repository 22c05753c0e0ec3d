// Decides what each header in a text is.
//
// `find_emails` picks out the headers that start an email. Any other stays in a body, where
// `find_inner` takes it for the first of these that fits:
// 1. A byline, which is just a From and a Date, and is the attribution of a quotation.
// 2. A copy of an email's header, which belongs to a patch or else introduces a quotation.
// 3. Outlook's looser form of that, which always introduces a quotation.
// A From line that's none of these is speech. So is one that's already code, as it is in a diff, in
// a fence or under git's own line.
import ./credit { Credit }
import ./dividers { is_banner, is_scissors, is_separator, resembles_separator, starts_patch }
import ./fields { Field, could_be_in_header, is_bare, is_folded, names_in }
import ./line { Line, has_no_code, is_quote_next }
import ./person { Person, cut_address }
import ./raw_text { join_lines }
import ./stamp { Stamp }

const max_name_words = 5
const max_outlook_lines = 20
const min_wrapped_size = 60

// A copied header starts at one of these, since a line such as "Note: …" above them may be the
// writer's.
const usual_fields: List<Text> = ["from", "date", "to", "cc", "subject", "message-id"]

// `start` is its first line, which may be an mbox's separator, and `end` is the line after its
// last. `number` is 0 if it opens the text, and counts every header above that could have been an
// email's.
pub data EmailHeader {
  start: Int,
  end: Int,
  number: Int,
  has_separator: Bool,
  has_id: Bool,
  is_under_scissors: Bool,
}

// A `nameless` header would introduce a quotation, but its From has nobody in it.
pub type Kind = byline(Credit) | patch | quotation(Credit) | nameless

// A header that starts at some line of a body. `end` is the line after its last.
pub data InnerHeader { kind: Kind, end: Int }

pub fn find_emails(lines: [Str], is_file: Bool) -> List<EmailHeader> {
  candidates = find_candidates(lines)
  opening = lines.first_where(line => not line.is_blank()) else ""
  needs_id = candidates.first() is some(first) and first.number == 0 and first.has_id
  candidates.filter(header => {
    if header.number == 0 { return true }

    // Git's line separates emails only in a series of patches.
    is_git = lines[header.start - 1..=header.start].any(starts_patch)
    if is_git and not starts_patch(opening) { return false }
    if is_file {
      return is_git or (resembles_separator(opening) and is_separator(lines[header.start]))
    }

    (header.has_separator or not header.is_under_scissors)
      and (header.has_id or not needs_id)
      and (is_git or not is_byline(lines, header))
  })
}

// Whether an email's header could instead be a byline whose quotation was cut.
pub fn EmailHeader.is_guess(self, lines: [Str]) -> Bool {
  @number > 0 and not @has_separator and is_bare(lines[@start..@end])
}

pub fn find_inner(lines: [Line], start: Int) -> InnerHeader? {
  claim if result is some(header) { has_no_code(lines, start, header.end) }

  find_byline(lines, start) else find_copied(lines, start) else find_outlook(lines, start)
}

// Whether a header starts here in a form that's used for quoting. A copied header that isn't also
// in Outlook's form doesn't count.
pub fn starts_quoting(lines: [Line], start: Int) -> Bool {
  (find_byline(lines, start) else find_outlook(lines, start)) is not none
}

// Finds each run of fields that could be an email's header.
fn find_candidates(lines: [Str]) -> List<EmailHeader> {
  var found = List<EmailHeader>(), at = 0, previous: Str? = none
  while at < lines.size {
    end = fields_end(lines, at)
    if could_start_email(lines[at..end], previous) {
      found.push(EmailHeader {
        start: at,
        end,
        number: if previous is none { 0 } else { (found.last()?.number else 0) + 1 },
        has_separator: resembles_separator(lines[at]),
        has_id: lines[at..end].any(line => Field(line).name() == "message-id"),
        is_under_scissors: is_scissors(previous else ""),
      })
    }

    next = max(end, at + 1)
    if not lines[next - 1].is_blank() { previous = lines[next - 1] }
    at = next
  }

  found
}

// Returns the end of the run of fields that begins at `start`, which may have a separator on top.
fn fields_end(lines: [Str], start: Int) -> Int {
  var end = start
  if resembles_separator(lines[start]) { end += 1 }
  while lines.get(end) is some(line) {
    if Field(line).name() is none and not (end > start and is_folded(line)) { break }
    end += 1
  }

  end
}

// `above` is the last line over the run that isn't blank, and is none at the top of a text. Further
// down, a From line by itself names a patch's author, and one with Sent is Outlook's way of
// quoting.
fn could_start_email(run: [Str], above: Str?) -> Bool {
  names = names_in(run)
  if not names.has("from") or (names.size == 1 and is_sentence(run)) { return false }
  lead = above else return true
  not is_banner(lead) and not names.has("sent") and (names.has("date") or names.has("subject"))
}

// As in "From: what I can tell, the lock is never taken."
fn is_sentence(run: [Str]) -> Bool {
  field = Field(run[0])
  field.name() == "from"
    and field.value.words().list().size > max_name_words
    and cut_address(join_lines(run)).1.is_empty()
}

fn is_byline(lines: [Str], header: EmailHeader) -> Bool {
  gap = lines[header.end..].find_where(raw => Line(raw).role != :blank) else return false
  find_byline(lines[header.start..=header.end + gap].map(raw => Line(raw)), 0) is not none
}

// Some maintainers introduce a quotation with a From and a Date, and no other field.
fn find_byline(lines: [Line], start: Int) -> InnerHeader? {
  claim if result is some(header) { has_no_code(lines, start, header.end) }

  if lines[start].role == :code or Field(lines[start].text).name() is not some("from" | "date") {
    return none
  }

  depth = lines[start].depth
  if lines[..start].last() is some(above)
      and above.depth == depth
      and Field(above.text).outlook_meaning() is not none {
    return none
  }

  var unfolded = List<Text>(), end = start
  while lines.get(end) is some(line) and line.depth == depth and line.role != :blank {
    if line.role == :code { return none }
    if is_folded(line.text) {
      unfolded[unfolded.size - 1].add(line.text)
    } else {
      unfolded.push(line.text)
    }

    if unfolded.size > 2 { return none }
    end += 1
  }

  (sender, date) = (try value_of(unfolded, "from"), try value_of(unfolded, "date"))

  // A quoter may leave a byline behind with no quotation. It isn't a copied header, which would
  // make all that follows its writer's.
  is_left_behind = lines[start].marked_depth > 0 and is_inside_quotation(lines, start)
  if not is_quote_next(lines, end, depth) and not is_left_behind { return none }
  credit = Credit { person: try Person.read(sender), stamp: Stamp.read(date) }
  InnerHeader { kind: :byline(credit), end }
}

fn value_of(unfolded: [Text], name: Str) -> Text? {
  line = try unfolded.first_where(each => Field(each).name() == name)
  Field(line).value.trim()
}

fn is_inside_quotation(lines: [Line], at: Int) -> Bool {
  depth = lines[at].depth
  depth > 0 and lines[..at].any(line => line.depth + Int(line.role == :attribution) >= depth)
}

// Finds a header that could have started an email, had it stood somewhere else.
fn find_copied(lines: [Line], start: Int) -> InnerHeader? {
  claim if result is some(header) { has_no_code(lines, start, header.end) }

  if not is_usual(lines[start]) { return none }
  depth = lines[start].depth
  var top = start, end = start
  while top > 0 and is_field(lines[top - 1], depth) {
    top -= 1
    if is_usual(lines[top]) { return none }
  }

  while end < lines.size and is_field(lines[end], depth) { end += 1 }
  run = lines[start..end].map(line => line.text[..])
  lead = text_above(lines[..top], depth)
  if not could_start_email(run, lead) { return none }

  header = fields.parse(join_lines(run))
  is_patch = is_scissors(lead)
    or (fields.subject_in(header).starts_with("[PATCH") and not names_in(run).has("to"))

  // Even a patch's header introduces a quotation, if it's all that names that quotation's writer.
  if is_patch and (depth == 0 or is_inside_quotation(lines, start)) {
    return InnerHeader { kind: :patch, end }
  }

  // Outlook wraps a long field with no indent.
  end = max(end, find_outlook(lines, start)?.end else 0)
  person = fields.sender_in(header) else return InnerHeader { kind: :nameless, end }
  is_guess = is_bare(run) and lines[start].marked_depth == 0
  InnerHeader { kind: :quotation(Credit { person, stamp: fields.stamp_in(header), is_guess }), end }
}

fn is_usual(line: Line) -> Bool {
  Field(line.text).name() is some(name) and usual_fields.has(name)
}

fn is_field(line: Line, depth: Int) -> Bool {
  line.role == :prose and line.depth == depth and could_be_in_header(line.text)
}

// Returns the last line that isn't blank, if it's at this depth.
fn text_above(lines: [Line], depth: Int) -> Str {
  at = lines.find_last_where(line => line.role != :blank) else return ""
  if lines[at].depth == depth { lines[at].text } else { "" }
}

// Outlook's header opens with its sender, or with a banner above that.
fn find_outlook(lines: [Line], start: Int) -> InnerHeader? {
  claim if result is some(header) { has_no_code(lines, start, header.end) }

  var first = start
  if lines[start].role == :code { return none }
  if is_banner(lines[start].text) {
    first = start + 1 + (try lines[start + 1..].find_where(line => line.role != :blank))
  }

  sender = Field(lines[first].text)
  if sender.outlook_meaning() is not some(:sender) or lines[first].role == :code { return none }

  var stamp: Stamp? = none, last = first
  for at in first + 1..min(first + max_outlook_lines, lines.size) {
    if lines[at].role is :blank | :code or lines[at].depth != lines[first].depth { break }
    field = Field(lines[at].text)
    meaning = field.outlook_meaning() else continue
    if meaning == :date { stamp = Stamp.read(field.outlook_value()) }
    last = at
  }

  // A patch has a From line by itself, to name its author.
  if last == first { return none }
  if is_wrapped_field(lines, last) { last += 1 }
  credit = Credit { person: try Person.read(sender.outlook_value()), stamp }
  InnerHeader { kind: :quotation(credit), end: last + 1 }
}

// A long subject runs onto one more line before the blank that ends the header.
fn is_wrapped_field(lines: [Line], at: Int) -> Bool {
  lines[at].text.size >= min_wrapped_size
    and lines[at + 1..] is [rest, after, ..]
    and rest.role == :prose
    and rest.depth == lines[at].depth
    and after.role == :blank
}
