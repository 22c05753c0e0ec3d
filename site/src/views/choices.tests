// The reader's answers and corrections have to outlast whatever else she changes.
import test_tabs { BrowserTab, css }
import ./pages { add, answer, open_with, question, speakers }

with test_tabs

fn write_answer(tab: BrowserTab, start: Str) {
  tab.click("Quote: {start}")
  tab.click("Write the reply")
  tab.type("Answer: {start}", "It is.")
  tab.click("Conversation")
}

fn name_first_doubt(tab: BrowserTab, name: Str) {
  tab.click(css(".doubts li:first-child .doubt"))
  tab.type("Name", name)
  tab.press("enter")
}

fn correct_line(tab: BrowserTab, line: Int, steps: [Text]) {
  tab.click("Stages")
  tab.click(css("#line-{line}"))
  for step in steps { tab.click(step) }
  tab.click("Conversation")
}

fn reply(tab: BrowserTab) -> Text {
  if not tab.is_visible("Write the reply") { return "" }
  tab.click("Write the reply")
  tab.click("Copy the reply")
  tab.click("Conversation")
  tab.copied() else ""
}

test "an answer outlasts its email being replaced by a better copy" {
  tab = open_with(answer)
  write_answer(tab, "The reader takes no lock. …")
  add(tab, question)
  tab.click("Remove Bo")
  expect reply(tab).ends_with("\nIt is.\n")
}

test "an answer outlasts the first line of its passage" {
  tab = open_with("From: Bo\n\nAnn wrote:\n> Hi Bo,\n>\n> It leaks.\n\nYes.")
  write_answer(tab, "Hi Bo, It leaks.")
  correct_line(tab, 1, ["Leave it out"])
  expect reply(tab) == "Ann wrote:\n> It leaks.\n\nIt is.\n"
}

test "a corrected name doesn't go with a line that's given to someone else" {
  tab = open_with("From: Bo\n\n> Hello there\n> It leaks.\n\nYes.")
  name_first_doubt(tab, "Ann")
  correct_line(tab, 0, ["Give it to", "Bo (layer 0)"])
  expect speakers(tab).sorted() == ["Ann", "Bo", "Bo"]
}
