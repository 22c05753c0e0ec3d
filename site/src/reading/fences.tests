// Whatever is between two lines of backticks is code.
import ../thread/helpers { quote, turns_of }

test "two dashes inside a fence don't start a signature" {
  body = "Try:\n```\nSELECT 1;\n--\nSELECT  2;\n```\nOk?"
  expect turns_of(["From: Bo\n\n{body}"]) == ["Bo: {body}"]
}
