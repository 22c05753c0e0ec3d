// The words that open and close a reply.
import json { Json }
import ../reading/envelope { without_blank_ends }

pub data Frame is Json { opening: Text = "", closing: Text = "" }

// `quoted` ends with a line break, and so does the result.
pub fn Frame.around(self, quoted: Str) -> Text {
  claim if @opening.is_blank() and @closing.is_blank() { result == quoted }

  opening = if @opening.is_blank() { "" } else { "{without_blank_ends(@opening)}\n" }
  closing = if @closing.is_blank() { "" } else { "\n{without_blank_ends(@closing)}" }
  "{opening}{quoted}{closing}"
}

expect Frame { opening: "\n  Hi,\n\nall.\n\n" }.around("> a\n") == "  Hi,\n\nall.\n\n> a\n"
expect Frame { opening: " \n", closing: "-- \nMaren" }.around("> a\n") == "> a\n\n-- \nMaren\n"
