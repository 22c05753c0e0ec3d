// The unit in which speech is compared, ordered and shown.
import json { Json }
import ../reading/email { LineId }
import ../reading/line { Damage, Line }
import ../reading/prose { is_quote_signs }

// What comes between a word and the one before it. That's `unknown` where a quotation starts or
// resumes, since something may have been cut there.
pub type Opening = space | line | paragraph(blank_lines: Size) | unknown

// Where a word was found. `word` counts within the line.
pub data Spot is Json { line: LineId, word: Int }

// A whole line of code counts as one word, so that no later stage can respace it.
pub data Word { text: Text, is_code: Bool, opening: Opening, spot: Spot }

const stock_code: List<Text> = ["return", "goto", "break;", "}", "unlock", "free", "#endif"]

// Many functions end with the same few lines, so those say little about where they're from.
pub fn Word.is_stock_code(self) -> Bool {
  @is_code and stock_code.any(part => @text.contains(part))
}

pub fn words_of(line: Line, id: LineId, opening: Opening) -> List<Word> {
  claim every word in result { word.is_code == (line.role == :code) }
  claim if line.role == :code { result.size == 1 and result[0].text == line.text }
  claim if line.role != :code and line.damage != Damage.refilled {
    result.size == line.text.word_list().size
      and every i, word in result { word.text == line.text.word_list()[i] }
  }

  is_code = line.role == :code
  var texts: List<Str> = if is_code { [line.text] } else { line.text.words().list() }
  if not is_code and line.damage == Damage.refilled {
    texts.retain(text => not is_quote_signs(text))
  }

  List.filled_by(texts.size, i => Word {
    text: texts[i],
    is_code,
    opening: if i == 0 { opening } else { :space },
    spot: Spot { line: id, word: i },
  })
}
