// Steps that the page tests share. A passage is named by its `start`, as the page labels it.
import test_tabs { BrowserTab, css, open_tab }
import ./emails { patch_email, patch_start, review_email, review_start }

pub fn open_with(email: Str) -> BrowserTab {
  tab = open_tab("/")
  tab.type("Email", email)
  tab.click("Untangle")
  tab
}

pub fn open_example() -> BrowserTab {
  tab = open_tab("/")
  tab.click("Try an example")
  tab
}

pub fn add(tab: BrowserTab, email: Str) {
  tab.click("Add a related email")
  tab.type("Email", email)
  tab.click("Add")
}

pub fn drop_file(tab: BrowserTab, name: Str, bytes: [u8]) {
  tab.add_file(name, "", bytes)
  tab.drop_files(css(".page"), [name])
}

// These start and end on the Conversation screen.

pub fn speakers(tab: BrowserTab) -> List<Text> { tab.texts(css(".exchange .speaker")) }
pub fn speeches(tab: BrowserTab) -> List<Text> { tab.texts(css(".exchange .speech")) }

pub fn copy_conversation(tab: BrowserTab) -> Text {
  tab.click("Copy the conversation")
  tab.copied() else ""
}

pub fn name_first_doubt(tab: BrowserTab, name: Str) {
  tab.click(css(".doubts li:first-child .doubt"))
  enter_name(tab, name)
}

// Answers the dialog "Who wrote this?".
pub fn enter_name(tab: BrowserTab, name: Str) {
  tab.type("Name", name)
  tab.press("enter")
}

pub fn write_answer(tab: BrowserTab, start: Str) {
  tab.click("Quote: {start}")
  tab.click("Write the reply")
  tab.type("Answer: {start}", "It is.")
  tab.click("Conversation")
}

// It's empty if nothing is ticked.
pub fn peek_at_reply(tab: BrowserTab) -> Text {
  if not tab.is_visible("Write the reply") { return "" }
  tab.click("Write the reply")
  text = copy_reply(tab)
  tab.click("Conversation")
  text
}

// Ticks or unticks passages, and goes to the Reply screen, where the steps below are taken.
pub fn toggle(tab: BrowserTab, starts: [Str]) {
  tab.click("Conversation")
  for start in starts { tab.click("Quote: {start}") }
  tab.click("Write the reply")
}

pub fn copy_reply(tab: BrowserTab) -> Text {
  tab.click("Copy the reply")
  tab.copied() else ""
}

pub fn trim_range(tab: BrowserTab, start: Str, how: Str, from: Int, to: Int) {
  tab.type("From piece: {start}", "{from}")
  tab.type("To piece: {start}", "{to}")
  tab.click("{how} that range: {start}")
}

// `piece` is as in "2: Its first five words".
pub fn answer_piece(tab: BrowserTab, piece: Str, text: Str) {
  tab.click("Answer piece {piece}")
  tab.type("Under piece {piece}", text)
}

pub fn be_maren(tab: BrowserTab) {
  tab.type("Your name", "Maren Holt")
  tab.type("Your address", "maren@example.org")
}

// `field` is "To" or "Cc".
pub fn entries(tab: BrowserTab, field: Str) -> List<Text> {
  tab.texts(css(".{field.lower_ascii()}-field .entry"))
}

pub fn add_entry(tab: BrowserTab, field: Str, entry: Str) {
  tab.type(field, entry)
  tab.press("enter")
}

// Opens the page, and writes the reply `both_answered` to the patch and its review.
pub fn answer_both() -> BrowserTab {
  tab = open_with(patch_email)
  add(tab, review_email)
  toggle(tab, [patch_start, review_start])
  tab.click("Keep piece 3: It was tested on arm64.")
  tab.click("Keep piece 2: I have none here.")
  answer_piece(tab, "1: Large requests overflow.", "How large?")
  tab.type("Answer: {review_start}", "Any will do.")
  tab
}

pub const both_answered = """
  On Mon, 2 Mar 2026 06:00:00 -0500, Bo Chen wrote:
  > On Mon, 2 Mar 2026 10:00:00 +0000, Ann Lee wrote:
  > > Large requests overflow.

  How large?

  > > Scale the size first.
  > > [...]
  >
  > Which board?

  Any will do.

  """
