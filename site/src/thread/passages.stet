// Cuts a message into passages, wherever it starts an answer or is answered.
import ../reading/prose { ends_sentence }
import ./word { Word }

// Starts a new passage at each word whose position is in `starts`.
pub fn cut(words: [Word], starts: Set<Int>) -> List<List<Word>> {
  // Read one after another, the passages are the message.
  claim result.flatten() == words
  claim every passage in result { not passage.is_empty() }

  var passages = List<List<Word>>(), current = List<Word>()
  for at, word in words {
    invariant passages.flatten() + current == words[..at]

    if starts.has(at) and not current.is_empty() { passages.push(replace(edit current, [])) }
    current.push(word)
  }

  if not current.is_empty() { passages.push(current) }
  passages
}

// Quoters trim by lines, so an answer can sit in the middle of the sentence that it's about. This
// returns the end of the sentence, or line of code, that has the word at `at`.
pub fn sentence_end(words: [Word], at: Int) -> Int {
  var end = at + 1
  while end < words.size and not starts_sentence(words, end) { end += 1 }
  end
}

pub fn last_sentence_start(words: [Word]) -> Int {
  var start = max(words.size - 1, 0)
  while start > 0 and not starts_sentence(words, start) { start -= 1 }
  start
}

fn starts_sentence(words: [Word], at: Int) -> Bool {
  words[at].opening != :space or ends_sentence(words[at - 1].text)
}
