// The reply is wrapped at the width in "Wrap at".
import test_tabs { BrowserTab, css }
import ./pages { open_with }
import ./patch_thread { answer_piece, body, toggle }

with test_tabs

const by_ann = """
  From: Ann Lee <ann@example.org>

  Large requests overflow when the size is scaled after the check, so scale
  the size first and check it afterward. It was tested on arm64.
  """

const ann = "Large requests overflow when the …"

const answer = "That fixes the overflow, but every caller that passes a large size will now get an "
  + "error. Can you check the two callers in the driver?"

const quoted_at_76 = """
  Ann Lee wrote:
  > Large requests overflow when the size is scaled after the check, so scale
  > the size first and check it afterward. It was tested on arm64.

  """

const at_76 = """
  {quoted_at_76}
  That fixes the overflow, but every caller that passes a large size will now
  get an error. Can you check the two callers in the driver?

  """

const quoted_at_50 = """
  Ann Lee wrote:
  > Large requests overflow when the size is scaled
  > after the check, so scale the size first and
  > check it afterward. It was tested on arm64.

  """

const at_50 = """
  {quoted_at_50}
  That fixes the overflow, but every caller that
  passes a large size will now get an error. Can you
  check the two callers in the driver?

  """

fn answer_ann(text: Str) -> BrowserTab {
  tab = open_with(by_ann)
  toggle(tab, [ann])
  tab.type("Answer: {ann}", text)
  tab
}

fn notes(tab: BrowserTab) -> List<Text> { tab.texts(css("#wrap-notes p")) }

test "an answer is wrapped at 76 to begin with" {
  tab = answer_ann(answer)
  expect tab.value("Wrap at") == "76" and body(tab) == at_76 and notes(tab).is_empty()
}

test "the reply follows the width, and the answer's field keeps its one line" {
  tab = answer_ann(answer)
  tab.type("Wrap at", "50")
  expect body(tab) == at_50 and notes(tab).is_empty()
  tab.type("Wrap at", "100")
  expect body(tab) == """
    Ann Lee wrote:
    > Large requests overflow when the size is scaled after the check, so scale the size first and check
    > it afterward. It was tested on arm64.

    That fixes the overflow, but every caller that passes a large size will now get an error. Can you
    check the two callers in the driver?

    """
  expect tab.value("Answer: {ann}") == answer
  tab.type("Wrap at", "76")
  expect body(tab) == at_76
}

test "anything but a whole number from 50 to 120 is pointed out, and counts as 76" {
  tab = answer_ann(answer)
  for typed in ["49", "121", "72.5", "wide"] {
    tab.type("Wrap at", "120")
    expect notes(tab).is_empty() and body(tab).lines()[2] == "> was tested on arm64."
    tab.type("Wrap at", typed)
    expect notes(tab) == ["Give a whole number from 50 to 120. Until then it's 76."]
    expect tab.value("Wrap at") == typed and body(tab) == at_76
  }
}

test "with the field empty only the quotation is wrapped, even after a reload" {
  tab = answer_ann(answer)
  tab.type("Wrap at", "")
  expect answer.size == 134 and body(tab) == "{quoted_at_76}\n{answer}\n" and notes(tab).is_empty()
  tab.reload()
  tab.click("Write the reply")
  expect tab.value("Wrap at") == "" and body(tab) == "{quoted_at_76}\n{answer}\n"
}

test "the width outlasts a reload and starting over" {
  tab = answer_ann(answer)
  tab.type("Wrap at", "50")
  tab.reload()
  for step in ["Start over", "Erase them"] { tab.click(step) }
  tab.paste(css(".page"), by_ann)
  toggle(tab, [ann])
  tab.type("Answer: {ann}", answer)
  expect body(tab) == at_50
}

test "a nested quotation, an answer inside it, and the opening and closing words are all wrapped" {
  tab = open_with("""
    From: Bo Chen <bo@example.org>

    Ann Lee wrote:
    > Large requests overflow when the size is scaled after the check, so scale
    > the size first and check it afterward. It was tested on arm64.

    Which board?
    """)
  toggle(tab, [ann, "Which board?"])
  tab.type("Wrap at", "50")
  tab.type("Opening words", "Thanks for the quick respin of this well-tested series, Ann.")
  answer_piece(tab, "1: {ann}", "Zoë saw the very same overflow on Jürgen's machine too.")
  tab.type("Closing words", "Thanks,\nMaren")
  expect body(tab) == """
    Thanks for the quick respin of this well-tested
    series, Ann.

    Bo Chen wrote:
    > Ann Lee wrote:
    > > Large requests overflow when the size is
    > > scaled after the check, so scale the size
    > > first and check it afterward.

    Zoë saw the very same overflow on Jürgen's machine
    too.

    > > It was tested on arm64.
    >
    > Which board?

    Thanks,
    Maren

    """
}

test "the conversation doesn't follow the width" {
  tab = answer_ann(answer)
  tab.type("Wrap at", "50")
  for step in ["Conversation", "Copy the conversation"] { tab.click(step) }
  expect tab.copied() == """
    [Ann Lee]
    Large requests overflow when the size is scaled after the check, so
    scale the size first and check it afterward. It was tested on arm64.

    """
}
