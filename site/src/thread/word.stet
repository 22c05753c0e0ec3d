// The unit in which speech is compared, ordered and shown.
import ../reading/email { LineId }
import ../reading/line { Line }
import ../reading/prose { is_quote_signs }

// What comes between a word and the one before it. That's `unknown` where a quotation starts or
// resumes, since something may have been cut there.
pub type Opening = space | line | paragraph(blank_lines: Size) | unknown

// Where a word was found. `word` counts within the line.
pub data Spot { line: LineId, word: Int }

// A whole line of code counts as one word, so that no later stage can respace it.
pub data Word { text: Text, is_code: Bool, opening: Opening, spot: Spot }

const stock_code: List<Text> = ["return", "goto", "break;", "}", "unlock", "free", "#endif"]

// Many functions end with the same few lines, so those say little about where they're from.
pub fn Word.is_stock_code(self) -> Bool {
  @is_code and stock_code.any(part => @text.contains(part))
}

// What a line says. Code is taken whole, and prose is split at its spaces. Where rewrapping strewed
// markers through prose, those go and nothing else does.
pub spec fn texts_on(line: Line) -> [[u8]] {
  if line.role == :code { return [line.text.bytes] }
  all = line.text.word_list()
  if line.damage is some(:refilled(markers)) { unmarked(all, markers, all.size) } else { all }
}

// The first `end` words, less those that were found to be markers and are all signs.
spec fn unmarked(all: [[u8]], markers: [Int], end: Int) -> [[u8]] {
  text = all.get(end - 1) else return []
  is_marker = markers.has(end - 1) and text.size > 0 and text.all(byte => byte == '>')
  if is_marker { unmarked(all, markers, end - 1) } else { unmarked(all, markers, end - 1) + [text] }
}

pub fn words_of(line: Line, id: LineId, opening: Opening) -> List<Word> {
  claim result.size == texts_on(line).size
  claim every i, word in result {
    word.text == texts_on(line)[i] and word.spot == (Spot { line: id, word: i })
  }

  claim every word in result { word.is_code == (line.role == :code) }
  claim if line.role == :code { result.size == 1 and result[0].text == line.text }
  claim if line.role != :code and line.damage is not some(:refilled(_)) {
    result.size == line.text.word_list().size
      and every i, word in result { word.text == line.text.word_list()[i] }
  }

  is_code = line.role == :code
  var texts: List<Str> = if is_code { [line.text] } else { line.text.words().list() }
  if not is_code and line.damage is some(:refilled(markers)) {
    texts = without_markers(line.text, markers)
  }

  List.filled_by(texts.size, i => Word {
    text: texts[i],
    is_code,
    opening: if i == 0 { opening } else { :space },
    spot: Spot { line: id, word: i },
  })
}

fn without_markers(text: Str, markers: [Int]) -> List<Str> {
  from text

  claim result == unmarked(text.word_list(), markers, text.word_list().size)

  var kept = List<Str>()
  for at, word in text.words().list() {
    // The words so far are there, less their markers.
    invariant kept == unmarked(text.word_list(), markers, at)

    if not (markers.has(at) and is_quote_signs(word)) { kept.push(word) }
  }

  kept
}
