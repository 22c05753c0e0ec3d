// The third stage, which puts back the depths that a mail program broke by rewrapping a quotation.
// A wrong repair would put words in someone's mouth, so a line that could be an answer is left
// alone, unless another copy settles it (thread/spills.stet).
import ./code
import ./line { Line, are_intact }
import ./prose { ends_sentence, is_quote_signs, starts_capitalized }

// No mail program wraps at fewer columns than this.
const min_wrap_width = 68
const max_spill_size = 30
const max_spilled_lines = 3

// The widths of a paragraph's lines, before it was refilled.
const min_old_line = 40
const max_old_line = 81

// Reviewers put these under a quoted line without a blank line or a capital.
const interjections: List<Text> = [
  "ok", "okay", "yes", "yep", "no", "nope", "ack", "nak", "nack", "ditto", "agreed", "nit", "typo",
  "done", "fixed",
]

pub fn repair(edit lines: [Line]) {
  claim are_intact(old lines, lines)

  for at in 0..lines.size {
    if not lines[at].is_speech() or lines[at].depth == 0 or lines[at].damage is not none {
      continue
    }

    if find_refill(lines, at) is some(refill) {
      for offset, markers in refill {
        lines[at + offset].depth = lines[at].depth
        lines[at + offset].damage = :refilled(markers)
      }
    } else if spilled_end(lines, at) is some(end) {
      for inside in at + 1..end {
        lines[inside].depth = lines[at].depth
        lines[inside].damage = :spilled
      }
    }
  }
}

// Returns the end of the shallower lines of text that directly follow `full`.
fn shallower_end(lines: [Line], full: Int) -> Int {
  size =
    lines[full + 1..].find_where(line => line.role != :prose or line.depth >= lines[full].depth)
  full + 1 + (size else lines.size - full - 1)
}

// Returns the end of the short lines that spilled out of the line at `full`, if any did.
fn spilled_end(lines: [Line], full: Int) -> Int? {
  end = shallower_end(lines, full)
  spill = lines[full + 1..end]
  if not (1 <= spill.size <= max_spilled_lines) { return none }
  if spill.any(line => line.text.trim().char_count() > max_spill_size) { return none }

  text = spill.map(line => "{line.text.trim()}").join(" ")
  if has_room(lines[full], text) or is_interjection(text) { return none }

  next = if lines.get(end) is some(line) and line.is_speech() and line.depth == lines[full].depth {
    line.text[..]
  } else {
    ""
  }

  if is_continuation(lines[full].text, text, next) { end } else { none }
}

// Whether the first word of `text` would have fitted on the line.
fn has_room(line: Line, text: Str) -> Bool {
  width(line.raw()) + 1 + text.trim_start().cut(' ').0.char_count() <= min_wrap_width
}

fn width(raw: Str) -> Int { raw.trim_end().char_count() + 7 * raw.count("\t") }

fn is_interjection(text: Str) -> Bool {
  words = text.trim_chars(ascii_set(".!?")).lower_ascii()
  interjections.has(words.cut_in(ascii_set(":,")).0)
    or ["s/", "^", "[", "<snip", "..", "+1", "--"].any(prefix => text.starts_with(prefix))
}

// Whether `spill` carries on from `above`. `below` is where the quotation resumes, or is empty.
fn is_continuation(above: Str, spill: Str, below: Str) -> Bool {
  if code.looks_like_code(above) {
    is_unfinished = not [";", "\{", "}", "*/"].any(ending => above.trim_end().ends_with(ending))
    return is_unfinished and [";", ",", "\{", ")", "*/"].any(ending => spill.ends_with(ending))
  }

  runs_on = not below.is_empty() and not starts_capitalized(below)
  if ends_sentence(above) { return runs_on and not ends_sentence(spill) }

  // A spill that ends its paragraph ends with punctuation, which a hasty answer often doesn't.
  if below.is_empty() and not ends_sentence(spill) and not spill.ends_with(":") { return false }

  // "Why?" in the middle of a sentence is someone breaking in.
  is_own_sentence = starts_capitalized(spill) and ends_sentence(spill)
  not is_own_sentence or (not runs_on and is_acronym(spill))
}

fn is_acronym(text: Str) -> Bool {
  not text.has(' ') and text.ends_with(".") and text == text.upper_ascii()
}

// Signs among a paragraph's words that could be the markers of one of its old lines. `words` has
// their positions in the line, and `column` counts the characters of text above them.
data Signs { line: Int, words: List<Int>, column: Int }

// A refilled paragraph keeps its depth only on its first line. The markers that its other lines
// lost are strewn through the text, always as many at a time and a line's width apart. This returns
// the markers on each of its lines.
fn find_refill(lines: [Line], first: Int) -> List<List<Int>>? {
  paragraph = lines[first..shallower_end(lines, first)]
  [top, second, ..] = paragraph else return none
  is_plain = paragraph.all(line => not code.looks_like_code(line.text))
    and paragraph[1..].all(line => line.depth == second.depth)
  if not is_plain or ends_sentence(top.text) or has_room(top, second.text) { return none }

  (found, end) = find_signs(paragraph, top.depth - second.depth)
  columns = [0] + found.map(signs => signs.column) + [end]
  gaps = List.filled_by(columns.size - 1, at => columns[at + 1] - columns[at])
  if gaps.any(gap => gap > max_old_line) or count_old_lines(found) < 2 { return none }

  // Where signs are closer than two markers could be, either may be the writer's, so both stay.
  var markers = List.filled(paragraph.size, List<Int>())
  for at, signs in found {
    is_last = at == found.size - 1
    if gaps[at] >= min_old_line and (is_last or gaps[at + 1] >= min_old_line) {
      markers[signs.line].extend(signs.words)
    }
  }

  markers
}

// Finds each run of at least `lost` signs, and the column at which the paragraph ends.
fn find_signs(paragraph: [Line], lost: Int) -> (List<Signs>, Int) {
  var found = List<Signs>(), column = 0
  for number, line in paragraph {
    var run = List<Int>(), size = 0
    for at, word in line.text.words().list() {
      if is_quote_signs(word) {
        run.push(at)
        size += word.size
        if size == lost { found.push(Signs { line: number, words: copy run, column }) }
      } else {
        (run, size) = ([], 0)
        column += word.char_count() + 1
      }
    }
  }

  (found, column)
}

// How many whole lines these signs could have ended.
fn count_old_lines(found: [Signs]) -> Int {
  var count = 0, column = 0
  for signs in found {
    if signs.column - column >= min_old_line { (count, column) = (count + 1, signs.column) }
  }

  count
}
