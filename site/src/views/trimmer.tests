import test_tabs { BrowserTab, css }
import ./pages { add, open_with, reply, speeches }
import ./patch_thread { ann, ann_wrote, body, by_ann, by_bo, headless, toggle, trim_range }

with test_tabs

const letters = "A. B. C. D. E."

fn open_letters() -> BrowserTab {
  tab = open_with("From: Ann\n\n{letters}")
  toggle(tab, [letters])
  tab
}

test "a range is left out, brought back or kept alone, and the conversation stays whole" {
  tab = open_letters()
  trim_range(tab, letters, "Leave out", 4, 2)
  expect body(tab) == "Ann wrote:\n> A.\n> [...]\n> E.\n"
  expect tab.texts(css(".left-out .prose")) == ["B.", "C.", "D."]
  trim_range(tab, letters, "Bring back", 3, 4)
  expect body(tab) == "Ann wrote:\n> A.\n> [...]\n> C. D. E.\n"
  trim_range(tab, letters, "Keep only", 2, 3)
  expect body(tab) == "Ann wrote:\n> [...]\n> B. C.\n> [...]\n"
  tab.click("Conversation")
  expect speeches(tab) == [letters]
}

test "the last piece can't be left out, and a range has to be in the passage" {
  tab = open_letters()
  tab.click("Leave out that range: {letters}")
  expect tab.is_visible("Keep at least one piece, or leave out the whole passage.")
  trim_range(tab, letters, "Keep only", 5, 5)
  tab.click("Keep piece 5: E.")
  expect tab.is_checked("Keep piece 5: E.") and body(tab) == "Ann wrote:\n> [...]\n> E.\n"
  tab.type("To piece: {letters}", each("6", "0", "x"))
  expect tab.is_visible("Give numbers from 1 to 5.")
    and tab.is_disabled("Keep only that range: {letters}")
}

test "a passage is trimmed by keyboard" {
  tab = open_letters()
  tab.type("From piece: {letters}", "3")
  for key in ["tab", "tab", "enter", "space", "escape"] { tab.press(key) }
  expect tab.is_focused("Answer: {letters}") and body(tab) == "Ann wrote:\n> [...]\n> D. E.\n"
}

test "words that a new email adds to a trimmed passage start left out" {
  tab = open_with(headless)
  toggle(tab, ["The reader takes no lock. …"])
  tab.click("Keep piece 1: The reader takes no lock.")
  add(tab, """
    From: Ann Lee <ann@example.org>
    Subject: locking

    This is about the cache. The reader takes no lock. The writer takes two of them.
    """)
  ending = "> [...]\n> The writer takes two of them.\n"
  expect body(tab) == "Ann Lee wrote:\n{ending}"
  tab.click("Keep piece 1: This is about the cache.")
  expect body(tab) == "Ann Lee wrote:\n> This is about the cache.\n{ending}"
}

test "a part with no kept piece is unticked, and ticking it brings all of it back" {
  tab = open_with(by_ann)
  toggle(tab, [ann])
  trim_range(tab, ann, "Keep only", 1, 1)
  tab.type("Answer: {ann}", "How large?")
  tab.click("Conversation")
  expected = "{ann_wrote}\n> Large requests overflow.\n\nHow large?\n"
  add(tab, by_bo)
  expect tab.count(css(".picked")) == 1 and reply(tab) == expected
  for step in ["Remove Bo Chen", "Undo"] {
    tab.click(step)
    expect reply(tab) == expected
  }

  tab.click(css(".turn:has(.listing) .pick input"))
  expect reply(tab).trim_prefix(expected).lines().size == 6
}
