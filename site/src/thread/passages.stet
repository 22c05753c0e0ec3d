// Cuts a message into passages, wherever it starts an answer or is answered.
import ../reading/prose { ends_sentence }
import ./word { Word }

pub spec fn joined<T: Copy>(pieces: [List<T>]) -> [T] { pieces.flat_map(piece => piece) }

// Starts a new piece at each item whose position is in `starts`.
pub fn cut<T: Copy + Equal>(items: [T], starts: Set<Int>) -> List<List<T>> {
  // Read one after another, the pieces are the whole.
  claim joined(result) == items
  claim every piece in result { not piece.is_empty() }

  var pieces = List<List<T>>(), current = List<T>()
  for at, item in items {
    invariant joined(pieces) + current == items[..at]

    if starts.has(at) and not current.is_empty() { pieces.push(replace(edit current, [])) }
    current.push(item)
  }

  if not current.is_empty() { pieces.push(current) }
  pieces
}

// Quoters trim by lines, so an answer can sit in the middle of the sentence that it's about. This
// returns the end of the sentence, or line of code, that has the word at `at`.
pub fn sentence_end(words: [Word], at: Int) -> Int {
  var end = at + 1
  while end < words.size and not starts_sentence(words, end) { end += 1 }
  end
}

pub fn last_sentence_start(words: [Word]) -> Int {
  var start = max(words.size - 1, 0)
  while start > 0 and not starts_sentence(words, start) { start -= 1 }
  start
}

pub fn starts_sentence(words: [Word], at: Int) -> Bool {
  words[at].opening != :space or ends_sentence(words[at - 1].text)
}
