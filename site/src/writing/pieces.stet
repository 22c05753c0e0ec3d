// The sentences and lines of code by which a passage is trimmed.
import ../thread/passages { starts_sentence }
import ../thread/word { Word }

// `start` and `end` are positions among the passage's words.
pub data Piece { start: Int, end: Int, is_kept: Bool }

// A sentence is split where only a part of it is kept or answered, as when a new email has
// completed it.
pub fn split(words: [Word], left_out: Set<Int>, answered: Set<Int>) -> List<Piece> {
  var pieces = List<Piece>(), start = 0
  for end in 1..=words.size {
    is_split = left_out.has(end) != left_out.has(start) or answered.has(end - 1)
    if end == words.size or is_split or starts_piece(words, end) {
      pieces.push(Piece { start, end, is_kept: not left_out.has(start) })
      start = end
    }
  }

  pieces
}

fn starts_piece(words: [Word], at: Int) -> Bool {
  if words[at].is_code or words[at - 1].is_code { return true }

  // A row that began with ">" would be read as a deeper quotation.
  starts_sentence(words, at)
    and not (words[at].opening == :space and words[at].text.starts_with(">"))
}

pub table Trim | label: Str {
  keep_only    | "Keep only"
  leave_out    | "Leave out"
  bring_back   | "Bring back"
}

// Applies a trim to the words from `start` to `end`, in a passage of `size`. Returns those that are
// then left out, or none if that would be all of them.
pub fn Trim.apply(self, left_out: Set<Int>, size: Int, start: Int, end: Int) -> Set<Int>? {
  // A word that's outside the range stays as it was, unless only the range is to be kept.
  claim if result is some(changed) {
    every at in 0..size {
      changed.has(at)
        == if start <= at < end {
          self == :leave_out
        } else {
          self == :keep_only or left_out.has(at)
        }
    }
  }

  // Some word is always kept.
  claim if result is some(changed) {
    any at in 0..size { not changed.has(at) }
  }

  var after = Set<Int>(), keeps_any = false
  for at in 0..size {
    if is_left_out(self, start <= at < end, left_out.has(at)) {
      after.add(at)
    } else {
      keeps_any = true
    }
  }

  if keeps_any { after } else { none }
}

table is_left_out(trim: Trim, is_in_range: Bool, was_left_out: Bool) -> Bool {
  :leave_out | true  | _     => true
  _          | true  | _     => false
  :keep_only | false | _     => true
  _          | false | true  => true
  _          | false | false => false
}
