// A patch and a review of it, with the steps that the tests of trimming and addressing share.
import test_tabs { BrowserTab }
import ../testing/pages { add, open_with }

pub const by_ann = """
  From: Ann Lee <ann@example.org>
  To: Maren Holt <maren@example.org>
  Cc: mm@example.org
  Date: Mon, 2 Mar 2026 10:00:00 +0000
  Subject: [PATCH] mm: scale the size
  Message-ID: <1@example.org>

  Large requests overflow. Scale the size first. It was tested on arm64.

  @@ -1,2 +1,4 @@
   \tint n;
  +\tn = size > shift;
  +\tn += 1;
   \treturn n;
  """

pub const by_bo = """
  From: "Chen, Bo" <bo@example.org>
  To: Ann Lee <ann@example.org>
  Cc: MAREN@example.org, mm@example.org,
   =?UTF-8?Q?Zo=C3=AB_Roy?= <zoe@example.org>, Ann@example.org
  Date: Mon, 2 Mar 2026 06:00:00 -0500
  Subject: RE: Re: [PATCH] mm: scale the size
  Message-ID: <2@example.org>
  In-Reply-To: <1@example.org>

  On Mon, 2 Mar 2026 10:00:00 +0000, Ann Lee wrote:
  > It was tested on arm64.

  Which board? I have none here.
  """

pub const headless =
  "Ann Lee wrote:\n> The reader takes no lock. The writer takes two of them.\n\nWhy?"

// How each passage starts.
pub const ann = "Large requests overflow. Scale the …"
pub const bo = "Which board? I have none …"

pub const ann_wrote = "On Mon, 2 Mar 2026 10:00:00 +0000, Ann Lee wrote:"

// Ticks or unticks passages, and goes to the reply.
pub fn toggle(tab: BrowserTab, starts: [Str]) {
  tab.click("Conversation")
  for start in starts { tab.click("Quote: {start}") }
  tab.click("Write the reply")
}

pub fn trim_range(tab: BrowserTab, start: Str, how: Str, from: Int, to: Int) {
  tab.type("From piece: {start}", "{from}")
  tab.type("To piece: {start}", "{to}")
  tab.click("{how} that range: {start}")
}

pub fn body(tab: BrowserTab) -> Text {
  tab.click("Copy the reply")
  tab.copied() else ""
}

// `piece` is as in "2: Its first five words".
pub fn answer_piece(tab: BrowserTab, piece: Str, text: Str) {
  tab.click("Answer piece {piece}")
  tab.type("Under piece {piece}", text)
}

pub fn answer_both() -> BrowserTab {
  tab = open_with(by_ann)
  add(tab, by_bo)
  toggle(tab, [ann, bo])
  tab.click("Keep piece 3: It was tested on arm64.")
  tab.click("Keep piece 2: I have none here.")
  answer_piece(tab, "1: Large requests overflow.", "How large?")
  tab.type("Answer: {bo}", "Any will do.")
  tab
}

pub const both_answered = """
  On Mon, 2 Mar 2026 06:00:00 -0500, Bo Chen wrote:
  > On Mon, 2 Mar 2026 10:00:00 +0000, Ann Lee wrote:
  > > Large requests overflow.

  How large?

  > > Scale the size first.
  > > [...]
  >
  > Which board?

  Any will do.

  """

pub fn be_maren(tab: BrowserTab) {
  tab.type("Your name", "Maren Holt")
  tab.type("Your address", "maren@example.org")
}

pub fn add_entry(tab: BrowserTab, field: Str, entry: Str) {
  tab.type(field, entry)
  tab.press("enter")
}
