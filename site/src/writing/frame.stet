// The words that open and close a reply.
import json { Json }
import ./typed { trim_lines }
import ./wrapping { Width, wrap }

pub data Frame is Json { opening: Text = "", closing: Text = "" }

// `quoted` ends with a line break, and so does the result.
pub fn Frame.around(self, quoted: Str, width: Width?) -> Text {
  claim if @opening.is_blank() and @closing.is_blank() { result == quoted }

  opening = if @opening.is_blank() { "" } else { wrap("{trim_lines(@opening)}\n", width) }
  closing = if @closing.is_blank() { "" } else { wrap("\n{trim_lines(@closing)}", width) }
  "{opening}{quoted}{closing}"
}

expect Frame { opening: "\n  Hi,\n\nall.\n\n" }.around("> a\n", 50) == "  Hi,\n\nall.\n\n> a\n"
expect Frame { opening: " \n", closing: "-- \nMaren" }.around("> a\n", 50) == "> a\n\n-- \nMaren\n"

test "the opening and closing words are wrapped, but not what's between them" {
  (first, second) = ("a".repeat(30), "b".repeat(30))
  (long, wrapped) = ("{first} {second}\n", "{first}\n{second}\n")
  frame = Frame { opening: long, closing: long }
  expect frame.around("> {long}", 50) == "{wrapped}\n> {long}\n{wrapped}"
  expect frame.around("> {long}", none) == "{long}\n> {long}\n{long}"
}
