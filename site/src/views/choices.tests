// The reader's answers and corrections have to outlast whatever else she changes.
import test_tabs { BrowserTab, css }
import ../list_mail/spills
import ./pages { add, answer, name_first_doubt, open_with, question, reply, speakers, write_answer }

with test_tabs

fn correct_line(tab: BrowserTab, line: Int, steps: [Text]) {
  tab.click("Stages")
  tab.click(css("#line-{line}"))
  for step in steps { tab.click(step) }
  tab.click("Conversation")
}

test "an answer outlasts its email being replaced by a better copy" {
  tab = open_with(answer)
  write_answer(tab, "The reader takes no lock. …")
  add(tab, question)
  tab.click("Remove Bo")
  expect reply(tab).ends_with("\nIt is.\n")
}

test "a name outlasts its email being replaced by a better copy" {
  tab = open_with("From: Bo\n\n> The reader takes no lock at all.\n\nTrue.")
  name_first_doubt(tab, "Ann")
  add(tab, "Hello.\n\nThe reader takes no lock at all.")
  tab.click("Remove Bo")
  expect speakers(tab) == ["Ann"]
}

test "an answer outlasts the first and last lines of its passage" {
  tab = open_with("From: Bo\n\nAnn wrote:\n> Hi Bo,\n>\n> It leaks.\n>\n> Bye\n\nYes.")
  write_answer(tab, "Hi Bo, It leaks. Bye")
  for line in [1, 5] { correct_line(tab, line, ["Leave it out"]) }
  expect reply(tab) == "Ann wrote:\n> It leaks.\n\nIt is.\n"
}

test "a corrected name doesn't go with a line that's given to someone else" {
  tab = open_with("From: Bo\n\n> Hello there\n> It leaks.\n\nYes.")
  name_first_doubt(tab, "Ann")
  correct_line(tab, 0, ["Give it to", "Bo (layer 0)"])
  expect speakers(tab).sorted() == ["Ann", "Bo", "Bo"]
}

test "a name isn't passed on with a wrapped line that another email shows to be someone else's" {
  tab = open_with(spills.from_bo.trim_prefix("From: Bo Chen\n"))
  name_first_doubt(tab, "Bo")
  add(tab, spills.from_ann)
  expect speakers(tab) == ["Ann Lee", "Bo"]
}

test "choices that were saved without a depth still apply" {
  tab = open_with("From: Bo\n\n> It leaks.\n\nYes.")
  anchor = `"anchor":[{"line":{"paste":1,"email":0,"line":0},"word":0}]`
  tab.store(:local, "speakers", "[\{{anchor},\"name\":\"Ann\"}]")
  tab.store(:local, "reply", "[\{{anchor},\"is_quoted\":true,\"answer\":\"It is.\"}]")
  tab.reload()
  expect reply(tab) == "Ann wrote:\n> It leaks.\n\nIt is.\n"
}
