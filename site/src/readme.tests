// What README.md shows a newcomer has to come out as it's shown there.
import test_tabs { css }
import ./testing/pages { copy_conversation, copy_reply, entries, open_with }

const email = """
  From: Bo Chen <bo@example.org>
  Date: Mon, 2 Mar 2026 11:00:00 +0000
  Subject: Re: Locks
  Message-ID: <2@example.org>

  Ann Lee wrote:
  > Bo Chen wrote:
  > > Why does the reader take no lock?
  >
  > It doesn't need one. I tested that
  > on arm64. Shall I merge it?

  Not before Maren has seen it.

  Thanks,
  Bo
  """

const conversation = """
  [Bo Chen]
  Why does the reader take no lock?

  [Ann Lee, answering Bo Chen]
  It doesn't need one. I tested that on arm64. Shall I merge it?

  [Bo Chen, answering Ann Lee]
  Not before Maren has seen it.

  """

const reply = """
  Ann Lee wrote:
  > [...]
  > I tested that on arm64. Shall I merge it?

  Please test it on x86 first.

  """

test "README.md's email gives its conversation and its trimmed reply" with test_tabs {
  tab = open_with(email)
  expect tab.texts(css(".summary")) == ["3 messages found in 1 email"]
  expect copy_conversation(tab) == conversation

  start = "It doesn't need one. I …"
  for step in ["Quote: {start}", "Write the reply", "Keep piece 1: It doesn't need one."] {
    tab.click(step)
  }

  tab.type("Answer: {start}", "Please test it on x86 first.")
  expect copy_reply(tab) == reply and entries(tab, "To") == ["Bo Chen <bo@example.org>"]
}
