// The reader's answers and corrections have to outlast whatever else she changes.
import test_tabs { BrowserTab, css }
import ../thread/helpers { quote }
import ./pages { add, answer, open_with, question, speakers, speeches }

with test_tabs

fn write_answer(tab: BrowserTab, start: Str) {
  tab.click("Quote: {start}")
  tab.click("Write the reply")
  tab.type("Answer: {start}", "It is.")
  tab.click("Conversation")
}

fn name_first_doubt(tab: BrowserTab, name: Str) {
  tab.click(css(".doubts li:first-child .doubt"))
  tab.type("Name", name)
  tab.press("enter")
}

fn correct_line(tab: BrowserTab, line: Int, steps: [Text]) {
  tab.click("Stages")
  tab.click(css("#line-{line}"))
  for step in steps { tab.click(step) }
  tab.click("Conversation")
}

fn reply(tab: BrowserTab) -> Text {
  if not tab.is_visible("Write the reply") { return "" }
  tab.click("Write the reply")
  tab.click("Copy the reply")
  tab.click("Conversation")
  tab.copied() else ""
}

test "an answer outlasts its email being replaced by a better copy" {
  tab = open_with(answer)
  write_answer(tab, "The reader takes no lock. …")
  add(tab, question)
  tab.click("Remove Bo")
  expect reply(tab).ends_with("\nIt is.\n")
}

test "an answer outlasts the first line of its passage" {
  tab = open_with("From: Bo\n\nAnn wrote:\n> Hi Bo,\n>\n> It leaks.\n\nYes.")
  write_answer(tab, "Hi Bo, It leaks.")
  correct_line(tab, 1, ["Leave it out"])
  expect reply(tab) == "Ann wrote:\n> It leaks.\n\nIt is.\n"
}

test "a corrected name doesn't go with a line that's given to someone else" {
  tab = open_with("From: Bo\n\n> Hello there\n> It leaks.\n\nYes.")
  name_first_doubt(tab, "Ann")
  correct_line(tab, 0, ["Give it to", "Bo (layer 0)"])
  expect speakers(tab).sorted() == ["Ann", "Bo", "Bo"]
}

// Ann's five lines are in Bo's email, which doesn't name her. Cy's has her last four, and more.
type Line = Int where 0 <= it <= 3
type Change = leave_out(Line) | make_code(Line) | give_to_bo(Line)
type Changes = List<Change> where it.size <= 4
type Swap = no_swap | before_choosing | after_choosing

const by_ann: List<Text> = [
  "The probe path leaks the clock.",
  "The reset line is missing there.",
  "Old boards do that at every probe.",
  "Nobody has noticed it so far.",
  "It needs a fix in this cycle.",
]

test "an answer and a name stay with their passage for as long as any of it is shown" (
  changes: Changes,
  swap: Swap,
) {
  set_time_limit(120s)
  from_cy = "From: Cy\n\n{quote(by_ann[1..].join("\n"))}\nAgreed."
  tab = open_with("From: Bo\n\n{quote(by_ann.join("\n"))}\nYes.")
  if swap == :before_choosing { add(tab, from_cy) }
  write_answer(tab, "The probe path leaks the …")
  name_first_doubt(tab, "Ann")

  var changed = Set<Int>()
  for change in changes {
    (line, steps): (Line, List<Text>) = match change {
      :leave_out(at) => (at, ["Leave it out"])
      :make_code(at) => (at, ["It's code"])
      :give_to_bo(at) => (at, ["Give it to", "Bo (layer 0)"])
    }

    if changed.add(line) { correct_line(tab, line, steps) }
  }

  if swap == :after_choosing { add(tab, from_cy) }
  if swap != :no_swap { tab.click("Remove Bo") }

  for at, speech in speeches(tab) {
    if speech.contains(by_ann[4]) { expect speakers(tab)[at] == "Ann" }
    if speech.contains("Yes.") { expect speakers(tab)[at] == "Bo" }
  }

  text = reply(tab)
  expect text.starts_with("Ann wrote:\n> ") and text.ends_with("\n\nIt is.\n")
}
