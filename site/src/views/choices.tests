// The reader's answers and corrections have to outlast whatever else she changes.
import test_tabs { BrowserTab, css }
import ../testing/emails { lock_answer, lock_question, spill_end, spill_original, spill_reply }
import ../testing/pages {
  add, answer_piece, name_first_doubt, open_with, peek_at_reply, speakers, toggle, write_answer,
}

with test_tabs

fn correct_line(tab: BrowserTab, line: Int, steps: [Text]) {
  tab.click("Stages")
  tab.click(css("#line-{line}"))
  for step in steps { tab.click(step) }
  tab.click("Conversation")
}

test "an answer outlasts its email being replaced by a better copy" {
  tab = open_with(lock_answer)
  write_answer(tab, "The reader takes no lock. …")
  add(tab, lock_question)
  tab.click("Remove Bo")
  expect peek_at_reply(tab).ends_with("\nIt is.\n")
}

test "a name outlasts its email being replaced by a better copy" {
  tab = open_with("From: Bo\n\n> The reader takes no lock at all.\n\nTrue.")
  name_first_doubt(tab, "Ann")
  add(tab, "Hello.\n\nThe reader takes no lock at all.")
  tab.click("Remove Bo")
  expect speakers(tab) == ["Ann"]
}

test "an answer outlasts the first and last lines of its passage" {
  tab = open_with("From: Bo\n\nAnn wrote:\n> Hi Bo,\n>\n> It leaks.\n>\n> Bye\n\nYes.")
  write_answer(tab, "Hi Bo, It leaks. Bye")
  for line in [1, 5] { correct_line(tab, line, ["Leave it out"]) }
  expect peek_at_reply(tab) == "Ann wrote:\n> It leaks.\n\nIt is.\n"
}

test "a corrected name doesn't go with a line that's given to someone else" {
  tab = open_with("From: Bo\n\n> Hello there\n> It leaks.\n\nYes.")
  name_first_doubt(tab, "Ann")
  correct_line(tab, 0, ["Give it to", "Bo (layer 0)"])
  expect speakers(tab).sorted() == ["Ann", "Bo", "Bo"]
}

test "a name isn't passed on with a wrapped line that another email shows to be someone else's" {
  tab = open_with(spill_reply.trim_prefix("From: Bo Chen\n"))
  name_first_doubt(tab, "Bo")
  add(tab, spill_original)
  expect speakers(tab) == ["Ann Lee", "Bo"]
}

test "choices that were saved without a depth still apply" {
  tab = open_with("From: Bo\n\n> It leaks.\n\nYes.")
  anchor = `"anchor":[{"line":{"paste":1,"email":0,"line":0},"word":0}]`
  tab.store(:local, "speakers", "[\{{anchor},\"name\":\"Ann\"}]")
  tab.store(:local, "reply", "[\{{anchor},\"is_quoted\":true,\"answer\":\"It is.\"}]")
  tab.reload()
  expect peek_at_reply(tab) == "Ann wrote:\n> It leaks.\n\nIt is.\n"
}

const three_points = "From: Bo\n\nAnn wrote:\n> One.\n>\n> Two.\n>\n> Three.\n\nYes."

test "when a correction cuts a ticked passage, every part stays ticked" {
  tab = open_with(three_points)
  write_answer(tab, "One. Two. Three.")
  before = peek_at_reply(tab)
  correct_line(tab, 3, ["Give it to", "Bo (layer 0)"])
  expect tab.texts(css(".picked .speech")) == ["One.", "Two.", "Three."]
  expect peek_at_reply(tab).ends_with("Ann wrote:\n> Three.\n\nIt is.\n")
  correct_line(tab, 3, ["Undo my correction"])
  expect peek_at_reply(tab) == before
}

test "a quoted line that's given to someone else doesn't bring his other words into the reply" {
  tab = open_with(three_points)
  write_answer(tab, "One. Two. Three.")
  before = peek_at_reply(tab)
  correct_line(tab, 5, ["Give it to", "Bo (layer 0)"])
  expect peek_at_reply(tab)
    == "Bo wrote:\n> Ann wrote:\n> > One.\n> >\n> > Two.\n>\n> Three.\n\nIt is.\n"
  correct_line(tab, 5, ["Undo my correction"])
  expect peek_at_reply(tab) == before
}

test "cuts and answers stay with their words through a correction, and its undoing" {
  tab = open_with(three_points)
  toggle(tab, ["One. Two. Three."])
  tab.click("Keep piece 1: One.")
  answer_piece(tab, "2: Two.", "Why?")
  tab.click("Conversation")
  before = peek_at_reply(tab)
  correct_line(tab, 3, ["Give it to", "Bo (layer 0)"])
  expect peek_at_reply(tab) == "Bo wrote:\n> Two.\n\nWhy?\n\nAnn wrote:\n> Three.\n"
  correct_line(tab, 3, ["Leave it out"])
  expect peek_at_reply(tab) == "Ann wrote:\n> [...]\n> Three.\n"
  correct_line(tab, 3, ["Undo my correction"])
  expect peek_at_reply(tab) == before
}

test "when a removal cuts a ticked passage, its words stay quoted from the copy that's left" {
  tab = open_with(spill_original)
  add(tab, spill_reply)
  write_answer(tab, "The probe path leaks the …")
  before = peek_at_reply(tab)
  tab.click("Remove Ann Lee")
  expect peek_at_reply(tab).contains("> > The probe path")
    and peek_at_reply(tab).ends_with("> {spill_end}\n\nIt is.\n")
  tab.click("Undo")
  expect peek_at_reply(tab) == before
}

test "cuts and answers outlast the email that they were made in" {
  tab = open_with("From: Ann\n\nOne.\n\nTwo.\n\nThree.")
  toggle(tab, ["One. Two. Three."])
  tab.click("Keep piece 1: One.")
  answer_piece(tab, "2: Two.", "Why?")
  tab.click("Conversation")
  add(tab, three_points)
  tab.click("Remove Ann")
  tab.reload()
  expect peek_at_reply(tab) == "Ann wrote:\n> [...]\n> Two.\n\nWhy?\n\n> Three.\n"
}
