// The second stage, which finds the lines that say who is being quoted.
import ./credit { Credit, could_be_wrapped }
import ./dividers { is_banner }
import ./fields { Field, is_folded }
import ./inner_header { InnerHeader }
import ./line { Line, are_intact }
import ./person { Person }
import ./stamp { Stamp }

const max_wrapped_lines = 3
const max_header_lines = 20
const min_wrapped_size = 60

// An attribution that starts at some line. `end` is the line after its last.
data Found { credit: Credit, end: Int }

pub fn mark(edit lines: [Line]) {
  claim are_intact(old lines, lines)

  var at = 0
  while at < lines.size {
    if find_byline(lines, at) is some(found) {
      set_attribution(edit lines[at..found.end], lines[at].depth, found.credit)
      at = found.end
    } else if inner_header.find(lines, at) is some(header) {
      at = mark_inner_header(edit lines, at, header)
    } else if find_header(lines, at) is some(found) {
      mark_header(edit lines, at, found)
      at = found.end
    } else if find_sentence(lines, at) is some(found) {
      mark_sentence(edit lines, at, found)
      at = found.end
    } else {
      at += 1
    }
  }
}

spec fn has_no_code(lines: [Line], start: Int, end: Int) -> Bool {
  every at, line in lines {
    if start <= at < end { line.role != :code }
  }
}

// A long attribution gets wrapped, and its last words may have lost their markers too.
fn find_sentence(lines: [Line], start: Int) -> Found? {
  claim if result is some(found) { has_no_code(lines, start, found.end) }

  for at in start..min(start + max_wrapped_lines, lines.size) {
    if lines[at].role != :prose or lines[at].depth > lines[start].depth { break }
    sentence = lines[start..=at].map(line => "{line.text.trim()}").join(" ")
    if Credit.read(sentence) is some(credit) {
      is_convincing = credit.is_formal() or is_quote_next(lines, at + 1, lines[start].depth)
      return if is_convincing { Found { credit, end: at + 1 } } else { none }
    }

    if not could_be_wrapped(sentence, lines.get(at + 1)?.text.trim() else "") { break }
  }

  none
}

fn is_quote_next(lines: [Line], from: Int, depth: Int) -> Bool {
  lines[from..].first_where(line => line.role != :blank) is some(next) and next.depth > depth
}

// Text that's copied from a webmail's screen has its attributions but no markers. There, all that
// follows an attribution is the quotation.
fn mark_sentence(edit lines: [Line], start: Int, found: Found) {
  proved require has_no_code(lines, start, found.end)
  claim are_intact(old lines, lines)

  follows_words = lines[..start].any(line => line.is_speech())
  is_hanging = lines[found.end..].first_where(line => line.role != :blank)?.text.trim() == "--"
  is_guess = follows_words and not is_hanging and lines.all(line => line.marked_depth == 0)
  set_attribution(edit lines[start..found.end], lines[start].depth, Credit {
    ..found.credit,
    is_guess,
  })

  if is_guess { deepen(edit lines[found.end..], lines[start].depth) }
}

// Some maintainers introduce a quotation with a byline: a From and a Date, and no other field.
fn find_byline(lines: [Line], start: Int) -> Found? {
  claim if result is some(found) { has_no_code(lines, start, found.end) }

  if lines[start].role == :code or Field(lines[start].text).name() is not some("from" | "date") {
    return none
  }

  depth = lines[start].depth
  if lines[..start].last() is some(above)
      and above.depth == depth
      and Field(above.text).outlook_meaning() is not none {
    return none
  }

  var fields = List<Text>(), end = start
  while lines.get(end) is some(line) and line.depth == depth and line.role != :blank {
    if line.role == :code { return none }
    if is_folded(line.text) {
      fields[fields.size - 1].add(line.text)
    } else {
      fields.push(line.text)
    }

    if fields.size > 2 { return none }
    end += 1
  }

  (sender, date) = (try value_of(fields, "from"), try value_of(fields, "date"))

  // A quoter may leave a byline behind with no quotation. It isn't a header, which would make all
  // that follows its writer's.
  is_left_behind = lines[start].marked_depth > 0 and is_inside_quotation(lines, start)
  if not is_quote_next(lines, end, depth) and not is_left_behind { return none }
  Found { credit: Credit { person: try Person.read(sender), stamp: Stamp.read(date) }, end }
}

fn is_inside_quotation(lines: [Line], at: Int) -> Bool {
  depth = lines[at].depth
  depth > 0 and lines[..at].any(line => line.depth + Int(line.role == :attribution) >= depth)
}

fn value_of(fields: [Text], name: Str) -> Text? {
  field = try fields.first_where(each => Field(each).name() == name)
  (try field.cut(':').1).trim()
}

// Whether these lines begin with a byline and the quotation that it introduces.
pub fn is_byline(lines: [Line]) -> Bool { find_byline(lines, 0) is not none }

// Outlook introduces a quotation with a copy of its header.
fn find_header(lines: [Line], start: Int) -> Found? {
  claim if result is some(found) { has_no_code(lines, start, found.end) }

  var first = start
  if lines[start].role == :code { return none }
  if is_banner(lines[start].text) {
    first = start + 1 + (try lines[start + 1..].find_where(line => line.role != :blank))
  }

  sender = Field(lines[first].text)
  if sender.outlook_meaning() is not some(:sender) or lines[first].role == :code { return none }

  var stamp: Stamp? = none, last = first
  for at in first + 1..min(first + max_header_lines, lines.size) {
    if lines[at].role is :blank | :code or lines[at].depth != lines[first].depth { break }
    field = Field(lines[at].text)
    meaning = field.outlook_meaning() else continue
    if meaning == :date { stamp = Stamp.read(field.outlook_value()) }
    last = at
  }

  // A patch has a From line by itself, to name its author.
  if last == first { return none }
  if is_wrapped_field(lines, last) { last += 1 }
  Found { credit: Credit { person: try Person.read(sender.outlook_value()), stamp }, end: last + 1 }
}

// A long subject runs onto one more line before the blank that ends the header.
fn is_wrapped_field(lines: [Line], at: Int) -> Bool {
  lines[at].text.size >= min_wrapped_size
    and lines[at + 1..] is [rest, after, ..]
    and rest.role == :prose
    and rest.depth == lines[at].depth
    and after.role == :blank
}

// A patch's header is code, unless it's all that names a quotation's writer. Any other is read as
// Outlook's is. Returns the line after it.
fn mark_inner_header(edit lines: [Line], start: Int, header: InnerHeader) -> Int {
  proved require has_no_code(lines, start, header.end)
  claim are_intact(old lines, lines)

  if header.is_patch and (lines[start].depth == 0 or is_inside_quotation(lines, start)) {
    for edit line in lines[start..header.end] { line.role = :code }
    return header.end
  }

  // Outlook wraps a long field with no indent.
  end = max(header.end, find_header(lines, start)?.end else 0)
  if header.credit is some(credit) { mark_header(edit lines, start, Found { credit, end }) }
  end
}

// The header is inside the quotation if Outlook was set to add markers. Otherwise the quotation
// has none, and is all that follows in its layer.
fn mark_header(edit lines: [Line], start: Int, found: Found) {
  proved require has_no_code(lines, start, found.end)
  claim are_intact(old lines, lines)

  depth = lines[found.end - 1].depth
  if depth > 0 and opens_quotation(lines, start, depth) {
    set_attribution(edit lines[start..found.end], depth - 1, found.credit)
  } else {
    set_attribution(edit lines[start..found.end], depth, found.credit)
    end = layer_end(lines, found.end, depth)
    if not is_quote_next(lines, found.end, depth) { deepen(edit lines[found.end..end], depth) }
  }
}

// Answers only interrupt the layer at `depth`. It ends where a shallower line introduces another.
fn layer_end(lines: [Line], from: Int, depth: Int) -> Int {
  for at in from..lines.size {
    if lines[at].depth >= depth { continue }
    found = find_byline(lines, at) else find_header(lines, at) else find_sentence(lines, at)
    if found is not none { return at }
  }

  lines.size
}

fn opens_quotation(lines: [Line], start: Int, depth: Int) -> Bool {
  previous = lines[..start].last_where(line => line.role != :blank) else return true
  previous.depth < depth and previous.role != :attribution
}

fn set_attribution(edit lines: [Line], depth: Size, credit: Credit) {
  proved require every line in lines { line.role != :code }
  claim are_intact(old lines, lines)

  for edit line in lines {
    line.role = :attribution
    line.depth = depth
  }

  lines[0].credit = credit
}

fn deepen(edit lines: [Line], from_depth: Int) {
  claim are_intact(old lines, lines)

  for edit line in lines {
    if line.depth >= from_depth { line.depth += 1 }
  }
}
