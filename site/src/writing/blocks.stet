// Groups a passage's words into the paragraphs and listings that the page draws.
import ../thread/passages { last_sentence_start }
import ../thread/word { Word }
import ./rows

// `ending` is the passage's last sentence, which is what any answer to it was written under. It's
// empty in every paragraph but the last.
pub type Block = prose(text: Text, ending: Text) | code(lines: List<Text>)

pub fn blocks(words: [Word]) -> List<Block> {
  var starts = Set<Int>()
  for at in 1..words.size {
    is_paragraph = not words[at].is_code and rows.gap_before(words[at]) > 0
    if is_paragraph or words[at].is_code != words[at - 1].is_code { starts.add(at) }
  }

  pieces = passages.cut(words, starts)
  List.filled_by(pieces.size, i => {
    piece = pieces[i]
    if piece[0].is_code { return Block.code(unwrapped(piece)) }
    whole = unwrapped(piece).join("\n")
    ending = if i == pieces.size - 1 {
      rows.text_of(piece[last_sentence_start(piece)..])
    } else {
      ""
    }

    Block.prose(whole.trim_suffix(ending), ending)
  })
}

fn unwrapped(words: [Word]) -> List<Text> { rows.write(words, Int.max_value()) }

// The start of a passage, to remind the reader which one is meant.
pub fn excerpt(words: [Word], max_words: Int) -> Text {
  start = words.first_items(max_words).map(word => "{word.text.trim()}").join(" ")
  if words.size > max_words { "{start} …" } else { start }
}
