// Steps that the page tests share.
import test_tabs { BrowserTab, css, open_tab }

pub const question =
  "From: Ann\nSubject: Re: RE: Locks\n\nThe reader takes no lock. Is that bad?\n\nShall I fix it?"

pub const answer = "From: Bo\n\nAnn wrote:\n> The reader takes no lock. Is that bad?\n\nVery."

pub fn open_with(email: Str) -> BrowserTab {
  tab = open_tab("/")
  tab.type("Email", email)
  tab.click("Untangle")
  tab
}

pub fn open_example() -> BrowserTab {
  tab = open_tab("/")
  tab.click("Try an example")
  tab
}

pub fn add(tab: BrowserTab, email: Str) {
  tab.click("Add a related email")
  tab.type("Email", email)
  tab.click("Add")
}

pub fn speakers(tab: BrowserTab) -> List<Text> { tab.texts(css(".exchange .speaker")) }
pub fn speeches(tab: BrowserTab) -> List<Text> { tab.texts(css(".exchange .speech")) }
