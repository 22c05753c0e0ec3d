// Steps that the page tests share.
import test_tabs { BrowserTab, css, open_tab }

pub const question =
  "From: Ann\nSubject: Re: RE: Locks\n\nThe reader takes no lock. Is that bad?\n\nShall I fix it?"

pub const answer = "From: Bo\n\nAnn wrote:\n> The reader takes no lock. Is that bad?\n\nVery."

pub fn open_with(email: Str) -> BrowserTab {
  tab = open_tab("/")
  tab.type("Email", email)
  tab.click("Untangle")
  tab
}

pub fn open_example() -> BrowserTab {
  tab = open_tab("/")
  tab.click("Try an example")
  tab
}

pub fn add(tab: BrowserTab, email: Str) {
  tab.click("Add a related email")
  tab.type("Email", email)
  tab.click("Add")
}

pub fn speakers(tab: BrowserTab) -> List<Text> { tab.texts(css(".exchange .speaker")) }
pub fn speeches(tab: BrowserTab) -> List<Text> { tab.texts(css(".exchange .speech")) }

pub fn write_answer(tab: BrowserTab, start: Str) {
  tab.click("Quote: {start}")
  tab.click("Write the reply")
  tab.type("Answer: {start}", "It is.")
  tab.click("Conversation")
}

pub fn name_first_doubt(tab: BrowserTab, name: Str) {
  tab.click(css(".doubts li:first-child .doubt"))
  tab.type("Name", name)
  tab.press("enter")
}

pub fn reply(tab: BrowserTab) -> Text {
  if not tab.is_visible("Write the reply") { return "" }
  tab.click("Write the reply")
  tab.click("Copy the reply")
  tab.click("Conversation")
  tab.copied() else ""
}
