import ../reading/email { LineId }
import ../testing/helpers { thread_of }
import ../thread/word { Opening, Spot }

test "paragraphs are reflowed, lists keep their lines, and code keeps every space" {
  text = "This first line is long enough to have been\nwrapped. Two things:\n- one\n- two\n\n"
    + "\tif (a)  \n\n\n\t\tb();\nThat's all. Really."
  expect blocks(thread_of([text]).passages[0].words) == [
    :prose("This first line is long enough to have been wrapped. Two things:\n- one\n- two", ""),
    :code(["\tif (a)  ", "", "", "\t\tb();"]),
    :prose("That's all. ", "Really."),
  ]
}

table Gap   | opening: Opening {
  space     | :space
  line      | :line
  paragraph | :paragraph(2)
  unknown   | :unknown
}

test "the blocks have every word once and in order, and each line of code exactly" (
  drawn: List<(Gap, Bool, Bool)>,
) {
  words = List.filled_by(drawn.size, at => {
    (gap, is_code, ends_sentence) = drawn[at]
    Word {
      text: if is_code { "\t w{at}  = 1; " } else if ends_sentence { "w{at}." } else { "w{at}" },
      is_code,
      opening: gap.opening,
      spot: Spot { line: LineId { paste: 0, email: 0, line: at }, word: 0 },
    }
  })

  shown = blocks(words).flat_map(block => match block {
    :prose(text, ending) => "{text}{ending}".words().list().map(word => ("{word}", false))
    :code(lines) => lines.filter(line => not line.is_empty()).map(line => (copy line, true))
  })

  expect shown == words.map(word => (copy word.text, word.is_code))
}
