// Whatever is between two lines of backticks is code.
import ../testing/helpers { quote, turns_of }

test "two dashes inside a fence don't start a signature" {
  body = "Try:\n```\nSELECT 1;\n--\nSELECT  2;\n```\nOk?"
  expect turns_of(["From: Bo\n\n{body}"]) == ["Bo: {body}"]
}

// Other stages might take any of these for their own.
const lookalikes: List<Text> = [
  "--", "-- ", "[...]", "<snip>", "", "Thanks,", "Bo", "Sent from my phone", "From: Ann", "To: Cy",
  "On 3 March 2026, Ann wrote:", "Ann wrote:", "> a", "-----Original Message-----", "a  b",
]

test "whatever a fence holds, it's shown exactly and as its writer's" (
  choices: List<u8>,
  is_quoted: Bool,
) {
  code = choices.map(choice => "{lookalikes[choice % lookalikes.size]}\n").join("")
  body = "Try:\n```\n{code}```\nOk?"
  paste = if is_quoted { "From: Cy\n\nBo wrote:\n{quote(body)}" } else { "From: Bo\n\n{body}" }
  expect turns_of([paste]) == ["Bo: {body}"]
}
