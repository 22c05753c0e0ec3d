// People paste a patch into a message together with the header that git wrote for it.
import ../thread/helpers { quote, read_emails, turns_of }

const git_line = "From 0123456789abcdef0123456789abcdef01234567 Mon Sep 17 00:00:00 2001"

const question = """
  Does this help?

  {git_line}
  From: Bo Chen <bo@example.com>
  Date: Mon, 2 Mar 2026 11:55:00 +0000
  Subject: [PATCH] foo: check for NULL

  Check the pointer before use.
  """

const from_bo = "From: Bo Chen\n\n{question}"
const from_cy = "From: Cy Roy\n\nBo Chen wrote:\n{quote(question)}\nYes it does."

test "git's header stays where it stands in a message, quoted or not" {
  pastes: List<Text> = each([from_cy], [from_cy, from_bo], [from_bo, from_cy])
  expect read_emails(pastes).size == pastes.size
  expect turns_of(pastes) == ["Bo Chen: {question}", "Cy Roy, answering Bo Chen: Yes it does."]
}
