// The second stage, which finds the lines that say who is being quoted.
import ./credit { Credit, could_be_wrapped }
import ./headers { InnerHeader }
import ./line { Line, are_intact, has_no_code, is_quote_next }

const max_wrapped_lines = 3

// A sentence such as "Ann wrote:" that starts at some line. `end` is the line after its last.
data Found { credit: Credit, end: Int }

pub fn mark(edit lines: [Line]) {
  claim are_intact(old lines, lines)

  var at = 0
  while at < lines.size {
    if headers.find_inner(lines, at) is some(header) {
      mark_header(edit lines, at, header)
      at = header.end
    } else if find_sentence(lines, at) is some(found) {
      mark_sentence(edit lines, at, found)
      at = found.end
    } else {
      at += 1
    }
  }
}

// A long attribution gets wrapped, and its last words may have lost their markers too.
fn find_sentence(lines: [Line], start: Int) -> Found? {
  claim if result is some(found) { has_no_code(lines, start, found.end) }

  for at in start..min(start + max_wrapped_lines, lines.size) {
    if lines[at].role != :prose or lines[at].depth > lines[start].depth { break }
    sentence = lines[start..=at].map(line => "{line.text.trim()}").join(" ")
    if Credit.read(sentence) is some(credit) {
      is_convincing = credit.is_formal() or is_quote_next(lines, at + 1, lines[start].depth)
      return if is_convincing { Found { credit, end: at + 1 } } else { none }
    }

    if not could_be_wrapped(sentence, lines.get(at + 1)?.text.trim() else "") { break }
  }

  none
}

// Text that's copied from a webmail's screen has its attributions but no markers. There, all that
// follows an attribution is the quotation.
fn mark_sentence(edit lines: [Line], start: Int, found: Found) {
  proved require has_no_code(lines, start, found.end)
  claim are_intact(old lines, lines)

  follows_words = lines[..start].any(line => line.is_speech())
  is_hanging = lines[found.end..].first_where(line => line.role != :blank)?.text.trim() == "--"
  is_guess = follows_words and not is_hanging and lines.all(line => line.marked_depth == 0)
  set_attribution(edit lines[start..found.end], lines[start].depth, Credit {
    ..found.credit,
    is_guess,
  })

  if is_guess { deepen(edit lines[found.end..], lines[start].depth) }
}

fn mark_header(edit lines: [Line], start: Int, header: InnerHeader) {
  proved require has_no_code(lines, start, header.end)
  claim are_intact(old lines, lines)

  match header.kind {
    :byline(credit) => set_attribution(edit lines[start..header.end], lines[start].depth, credit)
    :patch => {
      for edit line in lines[start..header.end] { line.role = :code }
    }
    :quotation(credit) => mark_quotation(edit lines, start, header.end, credit)
    :nameless => {}
  }
}

// The header from `start` to `end` is inside the quotation if Outlook was set to add markers.
// Otherwise the quotation has none, and is all that follows in its layer.
fn mark_quotation(edit lines: [Line], start: Int, end: Int, credit: Credit) {
  proved require has_no_code(lines, start, end)
  claim are_intact(old lines, lines)

  depth = lines[end - 1].depth
  if depth > 0 and opens_quotation(lines, start, depth) {
    set_attribution(edit lines[start..end], depth - 1, credit)
  } else {
    set_attribution(edit lines[start..end], depth, credit)
    quotation_end = layer_end(lines, end, depth)
    if not is_quote_next(lines, end, depth) { deepen(edit lines[end..quotation_end], depth) }
  }
}

// Answers only interrupt the layer at `depth`. It ends where a shallower line introduces another.
fn layer_end(lines: [Line], from: Int, depth: Int) -> Int {
  for at in from..lines.size {
    if lines[at].depth >= depth { continue }
    if headers.starts_quoting(lines, at) or find_sentence(lines, at) is not none { return at }
  }

  lines.size
}

fn opens_quotation(lines: [Line], start: Int, depth: Int) -> Bool {
  previous = lines[..start].last_where(line => line.role != :blank) else return true
  previous.depth < depth and previous.role != :attribution
}

fn set_attribution(edit lines: [Line], depth: Size, credit: Credit) {
  proved require every line in lines { line.role != :code }
  claim are_intact(old lines, lines)

  for edit line in lines {
    line.role = :attribution
    line.depth = depth
  }

  lines[0].credit = credit
}

fn deepen(edit lines: [Line], from_depth: Int) {
  claim are_intact(old lines, lines)

  for edit line in lines {
    if line.depth >= from_depth { line.depth += 1 }
  }
}
