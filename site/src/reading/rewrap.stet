// The third stage, which puts back the depths that a mail program broke by rewrapping a quotation.
// A wrong repair would put words in someone's mouth, so a line that could be an answer is left
// alone, unless another copy settles it (thread/spills.stet).
import ./code
import ./line { Line, are_intact }
import ./prose { ends_sentence, is_quote_signs, starts_capitalized }

// No mail program wraps at fewer columns than this.
const min_wrap_width = 68
const max_spill_size = 30
const max_spilled_lines = 3

// Reviewers put these under a quoted line without a blank line or a capital.
const interjections: List<Text> = [
  "ok", "okay", "yes", "yep", "no", "nope", "ack", "nak", "nack", "ditto", "agreed", "nit", "typo",
  "done", "fixed",
]

pub fn repair(edit lines: [Line]) {
  claim are_intact(old lines, lines)

  for at in 0..lines.size {
    if not lines[at].is_speech() or lines[at].depth == 0 or lines[at].damage is not none {
      continue
    }

    if refilled_end(lines, at) is some(end) {
      lines[at].damage = :refilled
      for inside in at + 1..end {
        lines[inside].depth = lines[at].depth
        lines[inside].damage = :refilled
      }
    } else if spilled_end(lines, at) is some(end) {
      for inside in at + 1..end {
        lines[inside].depth = lines[at].depth
        lines[inside].damage = :spilled
      }
    }
  }
}

// Returns the end of the shallower lines of text that directly follow `full`.
fn shallower_end(lines: [Line], full: Int) -> Int {
  size =
    lines[full + 1..].find_where(line => line.role != :prose or line.depth >= lines[full].depth)
  full + 1 + (size else lines.size - full - 1)
}

// Returns the end of the short lines that spilled out of the line at `full`, if any did.
fn spilled_end(lines: [Line], full: Int) -> Int? {
  end = shallower_end(lines, full)
  spill = lines[full + 1..end]
  if not (1 <= spill.size <= max_spilled_lines) { return none }
  if spill.any(line => line.text.trim().char_count() > max_spill_size) { return none }

  text = spill.map(line => "{line.text.trim()}").join(" ")
  would_fit = width(lines[full].raw()) + 1 + text.cut(' ').0.char_count() <= min_wrap_width
  if would_fit or is_interjection(text) { return none }

  next = if lines.get(end) is some(line) and line.is_speech() and line.depth == lines[full].depth {
    line.text[..]
  } else {
    ""
  }

  if is_continuation(lines[full].text, text, next) { end } else { none }
}

fn width(raw: Str) -> Int { raw.trim_end().char_count() + 7 * raw.count("\t") }

fn is_interjection(text: Str) -> Bool {
  words = text.trim_chars(ascii_set(".!?")).lower_ascii()
  interjections.has(words.cut_in(ascii_set(":,")).0)
    or ["s/", "^", "[", "<snip", "..", "+1", "--"].any(prefix => text.starts_with(prefix))
}

// Whether `spill` carries on from `above`. `below` is where the quotation resumes, or is empty.
fn is_continuation(above: Str, spill: Str, below: Str) -> Bool {
  if code.looks_like_code(above) {
    is_unfinished = not [";", "\{", "}", "*/"].any(ending => above.trim_end().ends_with(ending))
    return is_unfinished and [";", ",", "\{", ")", "*/"].any(ending => spill.ends_with(ending))
  }

  runs_on = not below.is_empty() and not starts_capitalized(below)
  if ends_sentence(above) { return runs_on and not ends_sentence(spill) }

  // A spill that ends its paragraph ends with punctuation, which a hasty answer often doesn't.
  if below.is_empty() and not ends_sentence(spill) and not spill.ends_with(":") { return false }

  // "Why?" in the middle of a sentence is someone breaking in.
  is_own_sentence = starts_capitalized(spill) and ends_sentence(spill)
  not is_own_sentence or (not runs_on and is_acronym(spill))
}

fn is_acronym(text: Str) -> Bool {
  not text.has(' ') and text.ends_with(".") and text == text.upper_ascii()
}

// A refilled paragraph keeps its depth only on its first line. The markers that its other lines
// lost are strewn through the text, always as many at a time.
fn refilled_end(lines: [Line], first: Int) -> Int? {
  end = shallower_end(lines, first)
  if end == first + 1 { return none }
  lost = lines[first].depth - lines[first + 1].depth
  paragraph = lines[first..end]
  is_plain = paragraph.all(line => not code.looks_like_code(line.text))
    and paragraph[1..].all(line => line.depth == paragraph[1].depth)
  runs = paragraph.flat_map(line => sign_runs(line.text))
  is_strewn = runs.size >= max(2, paragraph.size - 2) and runs.all(run => run <= lost)
  if is_plain and is_strewn and not ends_sentence(paragraph[0].text) { end } else { none }
}

// Counts the signs in each run of them that stands among the words.
fn sign_runs(text: Str) -> List<Int> {
  text.words()
    .list()
    .split_where(word => not is_quote_signs(word))
    .filter(run => not run.is_empty())
    .map(run => run.sum(word => word.size))
}
