// Runs the stages that read one email, and applies the reader's corrections to its lines.
import json { Json }
import ./attributions
import ./code
import ./envelope { Envelope }
import ./line { Line, Role, are_intact, is_intact }
import ./markers
import ./patches
import ./rewrap
import ./signatures

// Older versions of the page didn't save whether the text came from a file.
pub data Paste is Json { id: Int, text: Text, is_file: Bool? = none }

fn Paste.envelopes(self) -> List<Envelope> { envelope.split(@text, is_file: @is_file) }

// Names a line in a way that lasts while other pastes come and go. `email` counts within the paste.
pub data LineId is Json { paste: Int, email: Int, line: Int }

// A limit on corrections, far beyond any real email, so that a saved one can't be absurd.
pub type Depth = Int where 0 <= it <= 1000
pub type FixedRole = prose | code | removed
FixedRole is Json

pub fn FixedRole.of(role: Role) -> FixedRole {
  match role {
    :prose => :prose
    :code => :code
    else => :removed
  }
}

// What the reader says that a line really is.
pub data LineFix is Json { at: LineId, depth: Depth, role: FixedRole }

pub data Email { paste: Int, envelope: Envelope, lines: List<Line> }

// The same emails, whose lines may have other depths and roles but are otherwise as they were.
pub spec fn are_same_emails(before: [Email], after: [Email]) -> Bool {
  after.size == before.size and every at, email in before {
    identical((after[at].paste, after[at].envelope), (email.paste, email.envelope))
      and are_intact(email.lines, after[at].lines)
  }
}

pub fn Email.line_id(self, line: Int) -> LineId {
  LineId { paste: @paste, email: @envelope.number, line }
}

pub fn read_all(pastes: [Paste], fixes: [LineFix] = []) -> List<Email> {
  claim every email in result { is_faithful(email, fixes) }

  // No email is left out.
  claim result.map(email => email.envelope) == pastes.flat_map(paste => paste.envelopes())

  var emails = List<Email>()
  for paste in pastes {
    emails.append(paste.envelopes().map(envelope => read(paste.id, envelope, fixes)))
  }

  emails
}

fn read(paste: Int, take envelope: Envelope, fixes: [LineFix]) -> Email {
  claim is_faithful(result, fixes) and identical(result.envelope, old envelope)
  claim every at, line in recognize_patches(old envelope.body) {
    is_intact(line, result.lines[at]) or any fix in fixes { fix.at == result.line_id(at) }
  }

  var lines = read_lines(envelope)
  for fix in fixes {
    if fix.at.paste == paste
        and fix.at.email == envelope.number
        and edit lines.get(fix.at.line) is some(line) {
      apply(fix, edit line)
    }
  }

  Email { paste, envelope, lines }
}

// The lines are the body's, byte for byte. Each line of a patch is code, unless the reader has
// corrected that very line.
spec fn is_faithful(email: Email, fixes: [LineFix]) -> Bool {
  raw = email.envelope.body.lines()
  email.lines.size == raw.size and every at, line in email.lines {
    line.marker + line.text == raw[at]
      and if line.is_patch and line.role != :code {
        any fix in fixes { fix.at == email.line_id(at) }
      }
  }
}

// Reads a text as if it were the body of a pasted email.
pub fn read_body(body: Str) -> List<Line> { read_lines(Envelope { number: 0, body }) }

fn read_lines(envelope: Envelope) -> List<Line> {
  claim are_intact(recognize_patches(envelope.body), result)

  var lines = recognize_patches(envelope.body)
  code.mark_fences(edit lines)
  attributions.mark(edit lines)
  rewrap.repair(edit lines)
  names = first_names(envelope, lines)
  signatures.mark(edit lines, names)
  code.mark(edit lines)
  lines
}

fn recognize_patches(body: Str) -> List<Line> {
  claim result.size == body.lines().size
  claim every at, line in result {
    line.marker + line.text == body.lines()[at] and if line.is_patch { line.role == :code }
  }

  var lines = markers.read(body)
  patches.mark(edit lines)
  lines
}

fn first_names(envelope: Envelope, lines: [Line]) -> List<Text> {
  var people = lines.filter_map(line => line.credit?.person)
  if envelope.sender is some(sender) { people.push(sender) }
  people.map(person => "{person.name.cut(' ').0}").filter(name => not name.is_empty())
}

fn apply(fix: LineFix, edit line: Line) {
  claim line.marker + line.text == old line.marker + old line.text

  // Code that's shallower than its marker, such as ">>> 1 + 1", gets those signs back.
  if fix.role == :code and fix.depth < line.marked_depth and line.damage is none {
    line = Line(line.raw(), max_depth: fix.depth)
  }

  if fix.depth != line.depth { line.damage = none }
  line.depth = fix.depth
  line.credit = none
  line.is_corrected = true
  line.role = match fix.role {
    :prose => Role.prose
    :code => Role.code
    :removed => Role.signature
  }
}
