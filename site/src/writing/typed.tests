// What the reader types is a mix of her own prose, which is wrapped, and lines that mustn't change.
import ../testing/helpers { reply_body, thread_of }
import ./frame { Frame }
import ./reply { Choice }
import ./wrapping { Width }

type Place = answer | note | opening | closing

// Returns all that the reply has, apart from Ann's quotation and the empty line beside it.
fn sent(text: Text, place: Place, width: Width?) -> Text {
  untangled = thread_of(["From: Ann\n\nHi."])
  var choice = Choice {}, frame = Frame {}
  match place {
    :answer => choice.answer = text
    :note => choice.notes[0] = text
    :opening => frame.opening = text
    :closing => frame.closing = text
  }

  picks = Map.of([0], passage => (passage, copy choice))
  whole = frame.around(reply_body(untangled, picks, width: width), width)
  whole.trim_prefix("Ann wrote:\n> Hi.\n\n").trim_suffix("\nAnn wrote:\n> Hi.\n")
}

// WORDS stands for a run of plain words.
table Paragraph | lines: Str {
  prose         | "WORDS."
  quotation     | "> WORDS\n>>WORDS \n > WORDS  "
  patch         | "@@ -1,2 +1,2 @@ WORDS\n-WORDS\n+WORDS \n WORDS\t"
  patch_to_gap  | "diff --git a/f b/f WORDS\n@@ -1,2 +1,3 @@\n+WORDS\n \n "
  fence         | "```\nWORDS\n\n-- \nWORDS \n```"
  listing       | "    WORDS\n\tWORDS  "
  statement     | "f(WORDS);"
  log           | "[  12.345678] WORDS"
  oops          | "WORDS\nBUG: WORDS"
  scissors      | "-- >8 --\nFrom: Ann\nSubject: WORDS"
}

type Length = Int where 1 <= it <= 40

test "wherever I type them, only my prose is wrapped, and all other lines go out byte for byte" (
  first: Paragraph,
  others: List<Paragraph>,
  length: Length,
  place: Place,
  width: Width?,
  has_empty_end: Bool,
) {
  words = List.filled(length, "word").join(" ")
  paragraphs = [first] + others
  typed = paragraphs.map(paragraph => paragraph.lines.replace("WORDS", words)).join("\n\n")
  expected = paragraphs.map(paragraph => {
    if paragraph == :prose and width is some(columns) {
      filled("{words}.", columns)
    } else {
      paragraph.lines.replace("WORDS", words)
    }
  })

  expect sent(typed + (if has_empty_end { "\n\n  \n" } else { "" }), place, width)
    == "{expected.join("\n\n")}\n"
}

fn filled(sentence: Str, columns: Int) -> Text {
  var rows = List<Text>()
  for word in sentence.words() {
    if rows.last() is some(row) and row.size + 1 + word.size <= columns {
      rows[rows.size - 1].add(" {word}")
    } else {
      rows.push(word)
    }
  }

  rows.join("\n")
}
