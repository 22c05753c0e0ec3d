// The reply is wrapped at the width in "Wrap at".
import test_tabs { BrowserTab, css }
import extra/mime
import ../testing/emails { ann_header }
import ../testing/pages { answer_piece, copy_conversation, copy_reply, open_with, toggle }

with test_tabs

const by_ann = """
  From: Ann Lee <ann@example.org>

  Large requests overflow when the size is scaled after the check, so scale
  the size first and check it afterward. It was tested on arm64.
  """

const ann_start = "Large requests overflow when the …"

const answer = "That fixes the overflow, but every caller that passes a large size will now get an "
  + "error. Can you check the two callers in the driver?"

const quoted_at_76 = """
  Ann Lee wrote:
  > Large requests overflow when the size is scaled after the check, so scale
  > the size first and check it afterward. It was tested on arm64.

  """

const at_76 = """
  {quoted_at_76}
  That fixes the overflow, but every caller that passes a large size will now
  get an error. Can you check the two callers in the driver?

  """

const quoted_at_50 = """
  Ann Lee wrote:
  > Large requests overflow when the size is scaled
  > after the check, so scale the size first and
  > check it afterward. It was tested on arm64.

  """

const at_50 = """
  {quoted_at_50}
  That fixes the overflow, but every caller that
  passes a large size will now get an error. Can you
  check the two callers in the driver?

  """

fn answer_ann(text: Str) -> BrowserTab {
  tab = open_with(by_ann)
  toggle(tab, [ann_start])
  tab.type("Answer: {ann_start}", text)
  tab
}

fn notes(tab: BrowserTab) -> List<Text> { tab.texts(css("#wrap-notes p")) }

test "an answer is wrapped at 76 to begin with" {
  tab = answer_ann(answer)
  expect tab.value("Wrap at") == "76" and copy_reply(tab) == at_76 and notes(tab).is_empty()
}

test "the reply follows the width, and the answer's field keeps its one line" {
  tab = answer_ann(answer)
  tab.type("Wrap at", "50")
  expect copy_reply(tab) == at_50 and notes(tab).is_empty()
  tab.type("Wrap at", "100")
  expect copy_reply(tab) == """
    Ann Lee wrote:
    > Large requests overflow when the size is scaled after the check, so scale the size first and check
    > it afterward. It was tested on arm64.

    That fixes the overflow, but every caller that passes a large size will now get an error. Can you
    check the two callers in the driver?

    """
  expect tab.value("Answer: {ann_start}") == answer
  tab.type("Wrap at", "76")
  expect copy_reply(tab) == at_76
}

test "anything but a whole number from 50 to 120 is pointed out, and counts as 76" {
  tab = answer_ann(answer)
  for typed in ["49", "121", "72.5", "wide"] {
    tab.type("Wrap at", "120")
    expect notes(tab).is_empty() and copy_reply(tab).lines()[2] == "> was tested on arm64."
    tab.type("Wrap at", typed)
    expect notes(tab) == ["Give a whole number from 50 to 120. Until then it's 76."]
    expect tab.value("Wrap at") == typed and copy_reply(tab) == at_76
  }
}

test "with the field empty only the quotation is wrapped, even after a reload" {
  tab = answer_ann(answer)
  tab.type("Wrap at", "")
  expect answer.size == 134
    and copy_reply(tab) == "{quoted_at_76}\n{answer}\n"
    and notes(tab).is_empty()
  tab.reload()
  tab.click("Write the reply")
  expect tab.value("Wrap at") == "" and copy_reply(tab) == "{quoted_at_76}\n{answer}\n"
}

test "the width outlasts a reload and starting over" {
  tab = answer_ann(answer)
  tab.type("Wrap at", "50")
  tab.reload()
  for step in ["Start over", "Erase them"] { tab.click(step) }
  tab.paste(css(".page"), by_ann)
  toggle(tab, [ann_start])
  tab.type("Answer: {ann_start}", answer)
  expect copy_reply(tab) == at_50
}

test "a nested quotation, an answer inside it, and the opening and closing words are all wrapped" {
  tab = open_with("""
    From: Bo Chen <bo@example.org>

    Ann Lee wrote:
    > Large requests overflow when the size is scaled after the check, so scale
    > the size first and check it afterward. It was tested on arm64.

    Which board?
    """)
  toggle(tab, [ann_start, "Which board?"])
  tab.type("Wrap at", "50")
  tab.type("Opening words", "Thanks for the quick respin of this well-tested series, Ann.")
  answer_piece(tab, "1: {ann_start}", "Zoë saw the very same overflow on Jürgen's machine too.")
  tab.type("Closing words", "Thanks,\nMaren")
  expect copy_reply(tab) == """
    Thanks for the quick respin of this well-tested
    series, Ann.

    Bo Chen wrote:
    > Ann Lee wrote:
    > > Large requests overflow when the size is
    > > scaled after the check, so scale the size
    > > first and check it afterward.

    Zoë saw the very same overflow on Jürgen's machine
    too.

    > > It was tested on arm64.
    >
    > Which board?

    Thanks,
    Maren

    """
}

// Checks that the copy and both downloads have this text, and returns the .eml's encoding.
fn expect_sent(tab: BrowserTab, text: Str) -> Text? {
  expect copy_reply(tab) == text
  for step in ["Download the reply", "Download as email"] { tab.click(step) }
  [plain, email] = tab.downloads() else panic("there should be two files")
  (message, flaws) = mime.parse(email.text().bytes, mime.Limits {})
  expect plain.text() == text and flaws.is_empty() and message.body == text.replace("\n", "\r\n")
  message.headers.fields()
    .first_where(field => field.name == "Content-Transfer-Encoding")
    .map(field => "{mime.decode_header_text(field.unfolded_value())}")
}

test "a long word and two tags stay over the width, and are counted, but stop nothing" {
  link = "https://bugs.example.org/show_bug.cgi?id=1234567890&comment=42"
  tags = """
    Fixes: 0123456789ab ("mm: check the size before it is scaled")
    Reviewed-by: Maren Holt <maren.holt@kernel.example.org>
    """
  tab = answer_ann("The report is at {link} if you want it.\n\n{tags}")
  tab.type("Wrap at", "50")
  expect notes(tab) == ["3 lines are over the width."]
  _ = expect_sent(tab, "{quoted_at_50}\nThe report is at\n{link}\nif you want it.\n\n{tags}\n")
  tab.type("Wrap at", "55")
  expect notes(tab) == ["2 lines are over the width."]
  tab.type("Wrap at", "")
  expect notes(tab).is_empty()
}

test "a long attribution, line of code or closing word is counted too" {
  name = "Annabella Wilhelmina Featherstonehaugh-Cholmondeley"
  tab = open_with("From: {name}\n\n\treturn {"x".repeat(50)};")
  toggle(tab, ["return {"x".repeat(50)};"])
  tab.type("Closing words", "{"ë".repeat(76)}\n{"ë".repeat(77)}")
  expect notes(tab) == ["1 line is over the width."]
  tab.type("Wrap at", "50")
  expect notes(tab) == ["4 lines are over the width."]
  tab.type("Wrap at", "5")
  expect notes(tab)[1..] == ["1 line is over the width."]
}

test "a paragraph of 300 words has the same 20 lines everywhere, and needs no binary email" {
  tab = answer_ann("word ".repeat(300).trim_end())
  text = "{quoted_at_76}\n{"{"word ".repeat(14)}word\n".repeat(20)}"
  expect expect_sent(tab, text) == "8bit"
  expect tab.texts(css(".preview pre span")).filter(line => not line.is_empty())
    == text.lines().filter(line => not line.is_empty()).map(line => "{line}")
}

test "the preview breaks no line of its own, even on a phone" {
  tab = answer_ann(answer)
  tab.resize(360, 740)
  tab.type("Wrap at", each("120", ""))
  heights = tab.bounding_boxes(css(".preview pre span")).map(box => box.height)
  expect heights.max() == heights.first() and tab.overflows_horizontally(css(".preview pre"))
  expect not tab.overflows_horizontally(css("html"))
}

test "the conversation doesn't follow the width" {
  tab = answer_ann(answer)
  tab.type("Wrap at", "50")
  tab.click("Conversation")
  expect copy_conversation(tab) == """
    [Ann Lee]
    Large requests overflow when the size is scaled after the check, so
    scale the size first and check it afterward. It was tested on arm64.

    """
}

fn answer_review(field: Str, text: Str) -> BrowserTab {
  tab = open_with("{ann_header}\nPlease review.")
  toggle(tab, ["Please review."])
  tab.type(field, text)
  tab
}

const review = "On Mon, 2 Mar 2026 09:00:00 +0000, Ann Lee wrote:\n> Please review.\n"

const patch = """
  --- a/mm/pf.c
  +++ b/mm/pf.c
  @@ -10,2 +10,2 @@ static int pf_check_request(struct pf_device *pf, unsigned long size)
  -\tif (size > pf->max_request_size)
  +\tif (check_mul_overflow(size, pf->scale, &size) || size > pf->max_request_size)
   \t\treturn -EINVAL;
  """

test "a patch that I type goes out byte for byte, and its long lines are counted" {
  start = "That fixes the overflow, but every caller that passes a large size will now"
  end = "get an error. Try this instead:\n\n{patch}"
  tab = answer_review(each("Answer: Please review.", "Closing words"), "{start} {end}")
  text = "{review}\n{start}\n{end}\n"
  _ = expect_sent(tab, text)
  expect notes(tab) == ["2 lines are over the width."]
  expect tab.texts(css(".preview pre span")).size == text.lines().size
}

test "a quotation and a fence that I type aren't wrapped, but my prose between them is" {
  start = "> I never said that it was safe to call this without the lock.\n\n"
    + "But that is just what the changelog of your first"
  end = "patch says.\n\n```\nmake ARCH=arm64 CROSS_COMPILE=aarch64-linux-gnu- defconfig Image\n```"
  tab = answer_review("Answer: Please review.", "{start} {end}")
  tab.type("Wrap at", "50")
  expect copy_reply(tab) == "{review}\n{start}\n{end}\n"
    and notes(tab) == ["2 lines are over the width."]
}

test "a patch keeps the spaces that end it, even its last line of context" {
  end = each("@@ -1 +1 @@\n-a\n+a \t", "@@ -1,2 +1,2 @@\n-a\n+b\n ")
  tab = answer_review(each("Answer: Please review.", "Closing words"), "{end}\n\n")
  expect copy_reply(tab) == "{review}\n{end}\n"
}

test "a pasted tag needs a space after its colon, but one that I type doesn't" {
  sentence = "This is the fix for the overflow that we saw"
  (spaced, tight) = ("Link: https://example.org/a", "Link:https://example.org/b")
  tab = open_with("{ann_header}\n{sentence}\n{spaced}\n{tight}")
  expect copy_conversation(tab) == "[Ann Lee]\n{sentence}\n{spaced} {tight}\n"

  closing = """
    {tight} has the whole of the report in it

    [1] https://example.org/r/20260302090000.1234-1-ann

    CONFIG_CMDLINE="console=ttyS0 root=/dev/sda1 quiet splash"
    """
  toggle(tab, ["This is the fix for …"])
  tab.type("Wrap at", "50")
  tab.type("Closing words", closing)
  expect copy_reply(tab).ends_with("\n\n{closing}\n")
  expect notes(tab) == ["3 lines are over the width."]
}
