import test_tabs { BrowserTab, css, open_blank_tab, open_tab }
import ../testing/emails { ann_wrote, headless, patch_email, patch_start, review_email }
import ../testing/pages {
  add, answer_both, answer_piece, both_answered, copy_reply, open_with, peek_at_reply, speeches,
  toggle, trim_range,
}

with test_tabs

const letters = "A. B. C. D. E."

fn open_letters() -> BrowserTab {
  tab = open_with("From: Ann\n\n{letters}")
  toggle(tab, [letters])
  tab
}

test "a range is left out, brought back or kept alone, and the conversation stays whole" {
  tab = open_letters()
  trim_range(tab, letters, "Leave out", 4, 2)
  expect copy_reply(tab) == "Ann wrote:\n> A.\n> [...]\n> E.\n"
  expect tab.texts(css(".left-out .prose")) == ["B.", "C.", "D."]
  trim_range(tab, letters, "Bring back", 3, 4)
  expect copy_reply(tab) == "Ann wrote:\n> A.\n> [...]\n> C. D. E.\n"
  trim_range(tab, letters, "Keep only", 2, 3)
  expect copy_reply(tab) == "Ann wrote:\n> [...]\n> B. C.\n> [...]\n"
  tab.click("Conversation")
  expect speeches(tab) == [letters]
}

test "the last piece can't be left out, and a range has to be in the passage" {
  tab = open_letters()
  tab.click("Leave out that range: {letters}")
  expect tab.is_visible("Keep at least one piece, or leave out the whole passage.")
  trim_range(tab, letters, "Keep only", 5, 5)
  tab.click("Keep piece 5: E.")
  expect tab.is_checked("Keep piece 5: E.") and copy_reply(tab) == "Ann wrote:\n> [...]\n> E.\n"
  tab.type("To piece: {letters}", each("6", "0", "x"))
  expect tab.is_visible("Give numbers from 1 to 5.")
    and tab.is_disabled("Keep only that range: {letters}")
}

test "a passage is trimmed by keyboard" {
  tab = open_letters()
  tab.type("From piece: {letters}", "3")
  for key in ["tab", "tab", "enter", "space", "escape"] { tab.press(key) }
  expect tab.is_focused("Answer: {letters}") and copy_reply(tab) == "Ann wrote:\n> [...]\n> D. E.\n"
}

test "words that a new email adds to a trimmed passage start left out" {
  tab = open_with(headless)
  toggle(tab, ["The reader takes no lock. …"])
  tab.click("Keep piece 1: The reader takes no lock.")
  add(tab, """
    From: Ann Lee <ann@example.org>
    Subject: locking

    This is about the cache. The reader takes no lock. The writer takes two of them.
    """)
  ending = "> [...]\n> The writer takes two of them.\n"
  expect copy_reply(tab) == "Ann Lee wrote:\n{ending}"
  tab.click("Keep piece 1: This is about the cache.")
  expect copy_reply(tab) == "Ann Lee wrote:\n> This is about the cache.\n{ending}"
}

test "a part with no kept piece is unticked, and ticking it brings all of it back" {
  tab = open_with(patch_email)
  toggle(tab, [patch_start])
  trim_range(tab, patch_start, "Keep only", 1, 1)
  tab.type("Answer: {patch_start}", "How large?")
  tab.click("Conversation")
  expected = "{ann_wrote}\n> Large requests overflow.\n\nHow large?\n"
  add(tab, review_email)
  expect tab.count(css(".picked")) == 1 and peek_at_reply(tab) == expected
  for step in ["Remove Bo Chen", "Undo"] {
    tab.click(step)
    expect peek_at_reply(tab) == expected
  }

  tab.click(css(".turn:has(.listing) .pick input"))
  expect peek_at_reply(tab).trim_prefix(expected).lines().size == 6
}

const review = """
  Hi Ann,

  On Mon, 2 Mar 2026 10:00:00 +0000, Ann Lee wrote:
  > [...]
  > Scale the size first.
  > [...]
  > +\tn = size > shift;

  You want a shift.

  > +\tn += 1;

  Why add one?

  Thanks,
  Maren

  """

const shift = "6: + n = size > shift;"

fn write_review() -> BrowserTab {
  tab = open_with(patch_email)
  toggle(tab, [patch_start])
  trim_range(tab, patch_start, "Keep only", 6, 7)
  tab.click("Keep piece 2: Scale the size first.")
  answer_piece(tab, shift, "You want a shift.")
  tab.type("Answer: {patch_start}", "Why add one?")
  tab.type("Opening words", "Hi Ann,")
  tab.type("Closing words", "Thanks,\nMaren")
  tab
}

test "leaving a piece out hides its answer until it's back" {
  tab = write_review()
  expect copy_reply(tab) == review
  tab.click("Keep piece {shift}")
  expect copy_reply(tab) == review.replace("> +\tn = size > shift;\n\nYou want a shift.\n\n", "")
  expect not tab.is_visible("Under piece {shift}")
  tab.click("Keep piece {shift}")
  expect copy_reply(tab) == review and tab.value("Under piece {shift}") == "You want a shift."
}

test "cuts and answers outlast a reload, being unticked, and an email that comes and goes" {
  tab = write_review()
  tab.reload()
  expect peek_at_reply(tab) == review
  for _ in 0..2 { tab.click("Quote: {patch_start}") }
  expect peek_at_reply(tab) == review
  add(tab, review_email)
  expect peek_at_reply(tab) == review and tab.count(css(".picked")) == 2
  tab.click("Remove Bo Chen")
  expect peek_at_reply(tab) == review
}

test "a nested quotation resumes at its depth after an answer" {
  expect copy_reply(answer_both()) == both_answered
}

test "three lines are kept of 2,000 that are all alike" {
  line = "+\tcount++;"
  tab = open_tab("/")
  tab.paste(css(".page"), "From: Ann\n\n@@ -0,0 +1,2000 @@\n{"{line}\n".repeat(2000)}")
  start = "@@ -0,0 +1,2000 @@ {"+ count++; ".repeat(4)}…"
  toggle(tab, [start])
  trim_range(tab, start, "Keep only", 1001, 1003)
  answer_piece(tab, "1002: + count++;", "Why?")
  expected = "Ann wrote:\n> [...]\n> {line}\n> {line}\n\nWhy?\n\n> {line}\n> [...]\n"
  expect copy_reply(tab) == expected
  tab.reload()
  expect peek_at_reply(tab) == expected

  // If other lines were kept now, this would add to them.
  tab.click("Write the reply")
  trim_range(tab, start, "Bring back", 1001, 1003)
  expect copy_reply(tab) == expected
}

test "a passage is trimmed and answered on a phone" {
  tab = open_blank_tab()
  tab.add_touch_screen()
  tab.resize(360, 740)
  tab.visit("/")
  tab.type("Email", patch_email)
  for target in ["Untangle", "Quote: {patch_start}", "Write the reply"] { tab.tap(target) }
  tab.type("From piece: {patch_start}", "3")
  tab.tap("Leave out that range: {patch_start}")
  tab.tap("Keep piece 1: Large requests overflow.")
  tab.tap("Answer piece 2: Scale the size first.")
  tab.type("Under piece 2: Scale the size first.", "How?")
  expect not tab.overflows_horizontally(css("html"))
  expect copy_reply(tab) == "{ann_wrote}\n> [...]\n> Scale the size first.\n\nHow?\n"
}

test "two tabs can each trim and answer one passage" {
  first = open_letters()
  second = open_tab("/")
  second.click("Write the reply")
  first.click("Keep piece 1: A.")
  answer_piece(second, "2: B.", "Two.")
  second.click("Keep piece 5: E.")
  answer_piece(first, "3: C.", "Three.")
  for tab in [first, second] {
    expect copy_reply(tab)
      == "Ann wrote:\n> [...]\n> B.\n\nTwo.\n\n> C.\n\nThree.\n\n> D.\n> [...]\n"
  }
}
