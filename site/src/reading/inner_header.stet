// Finds a header that looks like an email's, but stands in the body of one.
import ./credit { Credit }
import ./dividers { is_banner, is_scissors }
import ./envelope { is_email_header }
import ./fields {
  Field, could_be_in_header, is_bare, names_in, parse, sender_in, stamp_in, subject_in,
}
import ./line { Line }
import ./raw_text { join_lines }

// A header starts at one of these, since a line such as "Note: …" above them may be the writer's.
const usual_fields: List<Text> = ["from", "date", "to", "cc", "subject", "message-id"]

// `end` is the line after its last.
pub data InnerHeader { end: Int, credit: Credit?, is_patch: Bool }

pub fn find(lines: [Line], start: Int) -> InnerHeader? {
  claim if result is some(header) {
    every at, line in lines {
      if start <= at < header.end { line.role != :code }
    }
  }

  if not is_usual(lines[start]) { return none }
  depth = lines[start].depth
  var top = start, end = start
  while top > 0 and is_field(lines[top - 1], depth) {
    top -= 1
    if is_usual(lines[top]) { return none }
  }

  while end < lines.size and is_field(lines[end], depth) { end += 1 }
  fields = lines[start..end].map(line => line.text[..])
  lead = text_above(lines[..top], depth)
  if is_banner(lead) or not is_email_header(fields, is_first: false) { return none }

  header = parse(join_lines(fields))
  is_guess = is_bare(fields) and lines[start].marked_depth == 0
  InnerHeader {
    end,
    credit: sender_in(header).map(person => Credit { person, stamp: stamp_in(header), is_guess }),
    is_patch: is_scissors(lead)
      or (subject_in(header).starts_with("[PATCH") and not names_in(fields).has("to")),
  }
}

// Returns the last line that isn't blank, if it's at this depth.
fn text_above(lines: [Line], depth: Int) -> Str {
  at = lines.find_last_where(line => line.role != :blank) else return ""
  if lines[at].depth == depth { lines[at].text } else { "" }
}

fn is_usual(line: Line) -> Bool {
  Field(line.text).name() is some(name) and usual_fields.has(name)
}

fn is_field(line: Line, depth: Int) -> Bool {
  line.role == :prose and line.depth == depth and could_be_in_header(line.text)
}
