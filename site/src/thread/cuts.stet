// Keeps the reader's cuts with their words. Passages come and go with every email and correction,
// so a cut is noted beside each pasted line that has a copy of its words.
import json { Json }
import ../reading/email { LineId }
import ./thread { Thread }
import ./tokens { parts_of }
import ./traces { Span }
import ./word { Word }

// Maps each trimmed passage to the positions of the words that are left out of it. There may be
// none, if those words have since gone elsewhere.
pub type Cuts = Map<Int, Set<Int>>

// A word is `whole` if its passage is ticked and isn't trimmed. Where two copies of a word
// disagree, the later of these counts.
type Fate = unmarked | whole | kept | out
Fate is Json

// The fate of each word on each line of one email. If a line's words all have the same, it's given
// once. A stale sheet is about lines that have been away while other copies may have been trimmed.
pub data Sheet is Json { paste: Int, email: Int, lines: List<List<Fate>>, is_stale: Bool = false }

fn Sheet.email_in(self, thread: Thread) -> Int? {
  thread.email_of(LineId { paste: @paste, email: @email, line: 0 })
}

fn strongest(fates: [Fate]) -> Fate { fates.max_by(fate => Int(fate)) else Fate.unmarked }

pub fn find(thread: Thread, sheets: [Sheet]) -> Cuts {
  var cuts: Cuts = Map()
  if sheets.is_empty() { return cuts }
  fates = read_fates(thread, sheets)
  for passage, span in thread.spans() {
    own = fates[span.start..span.end]
    if strongest(own) is :kept | :out {
      cuts[passage] = left_out(thread.passages[passage].words, own)
    }
  }

  cuts
}

// Returns the fate of each word that's shown.
fn read_fates(thread: Thread, sheets: [Sheet]) -> List<Fate> {
  size = thread.passages.sum(passage => passage.words.size)
  var sure = List.filled(size, Fate.unmarked), unsure = List.filled(size, Fate.unmarked)
  for sheet in sheets {
    email = sheet.email_in(thread) else continue
    for line, trace in thread.traces[email] {
      row = sheet.lines.get(line) else break

      // A line of code is one word, even if it was cut as prose.
      is_mixed = row.size > 1 and trace.spans.size == 1
      edit fates = if sheet.is_stale or is_mixed { unsure } else { sure }
      for word, span in trace.spans {
        fate = if is_mixed or row.size == 1 { strongest(row) } else { row.get(word) else break }
        for at in span.start..span.end { fates[at] = strongest([fates[at], fate]) }
      }
    }
  }

  List.filled_by(size, at => if sure[at] == :unmarked { unsure[at] } else { sure[at] })
}

// Words that are new to a trimmed passage are left out. But a sign that only some copies have goes
// the way of the word before it.
fn left_out(words: [Word], fates: [Fate]) -> Set<Int> {
  var found = Set<Int>()
  for at, word in words {
    is_out = match fates[at] {
      :whole | :kept => false
      :out => true
      :unmarked => at == 0 or found.has(at - 1) or not parts_of(word.text, word.is_code).is_empty()
    }

    if is_out { found.add(at) }
  }

  found
}

// Returns the sheets that replace `earlier`. `edited` has the passages that the reader has just
// trimmed.
pub fn record(
  thread: Thread,
  earlier: [Sheet],
  cuts: Cuts,
  ticked: Set<Int>,
  edited: [Int] = [],
) -> List<Sheet> {
  var sheets = earlier.filter_map(sheet => absent_part(thread, sheet))
  if sheets.is_empty() and cuts.is_empty() { return sheets }
  fates = decide_fates(thread, cuts, ticked)
  for number, email in thread.emails {
    before = earlier.find_where(sheet => not sheet.is_stale and sheet.email_in(thread) == number)
    var lines = List<List<Fate>>()
    for line, trace in thread.traces[number] {
      lines.push(row_of(trace.spans, fates))

      // A line that has been made code keeps its cuts, in case that's undone.
      if before is some(at)
          and earlier[at].lines.get(line) is some(row)
          and trace.spans.size == 1
          and lines[line] == [strongest(row)]
          and not edited.has(trace.passages[0]) {
        lines[line] = copy row
      }
    }

    if has_marks(lines) {
      sheets.push(Sheet { paste: email.paste, email: email.envelope.number, lines })
    }
  }

  sheets
}

fn decide_fates(thread: Thread, cuts: Cuts, ticked: Set<Int>) -> List<Fate> {
  var fates = List<Fate>()
  for at, passage in thread.passages {
    if cuts.get(at) is some(out) {
      for word in 0..passage.words.size {
        fates.push(if out.has(word) { :out } else { :kept })
      }
    } else {
      fates.grow_by(passage.words.size, if ticked.has(at) { Fate.whole } else { Fate.unmarked })
    }
  }

  fates
}

fn row_of(spans: [Span], fates: [Fate]) -> List<Fate> {
  all = spans.flat_map(span => fates[span.start..span.end].list())
  if all.all(fate => fate == :unmarked) { return [] }
  if all.all(fate => fate == all[0]) { return [all[0]] }
  if spans.size == 1 { all } else { spans.map(span => strongest(fates[span.start..span.end])) }
}

// What a sheet has about lines that aren't speech now, or about an email that has been removed.
fn absent_part(thread: Thread, sheet: Sheet) -> Sheet? {
  traces = thread.traces[sheet.email_in(thread) else return Sheet { ..sheet, is_stale: true }]
  lines = List.filled_by(min(sheet.lines.size, traces.size), line => {
    if traces[line].spans.is_empty() { copy sheet.lines[line] } else { List<Fate>() }
  })

  if has_marks(lines) { Sheet { ..sheet, lines, is_stale: true } } else { none }
}

fn has_marks(lines: [List<Fate>]) -> Bool { lines.any(row => not row.is_empty()) }
