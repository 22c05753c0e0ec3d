// A new email can cut a passage that the reader has already ticked.
import test_tabs { BrowserTab, css, open_tab }
import ../testing/emails { spill_original, spill_reply }
import ../testing/pages { add, open_with, peek_at_reply, write_answer }

with test_tabs

const two_sentences = """
  From: Ann Lee <ann@example.org>
  Date: Mon, 2 Mar 2026 10:00:00 +0000
  Subject: locking

  The reader takes no lock.
  The writer takes two.
  """

const on_the_first = """
  From: Bo Chen <bo@example.org>
  Date: Mon, 2 Mar 2026 11:00:00 +0000
  Subject: Re: locking

  Ann Lee wrote:
  > The reader takes no lock.

  It should.
  """

const both_answered = "On Mon, 2 Mar 2026 10:00:00 +0000, Ann Lee wrote:\n"
  + "> The reader takes no lock.\n>\n> The writer takes two.\n\nIt is.\n"

fn ticked(tab: BrowserTab) -> List<Text> { tab.texts(css(".picked .speech")) }

test "when a new email cuts a ticked passage, both parts are ticked and the answer is under the last" {
  tab = open_with(two_sentences)
  write_answer(tab, "The reader takes no lock. …")
  add(tab, on_the_first)
  for _ in 0..2 {
    expect ticked(tab) == ["The reader takes no lock.", "The writer takes two."]
    expect peek_at_reply(tab) == both_answered
    tab.reload()
  }

  tab.click("Quote: The reader takes no lock.")
  expect ticked(tab) == ["The writer takes two."]
    and peek_at_reply(tab).ends_with("two.\n\nIt is.\n")
}

test "taking the new email away again leaves one passage with one answer, and can be undone" {
  tab = open_with(two_sentences)
  write_answer(tab, "The reader takes no lock. …")
  before = peek_at_reply(tab)
  add(tab, on_the_first)
  tab.click("Remove Bo Chen")
  expect peek_at_reply(tab) == before
  tab.click("Undo")
  expect peek_at_reply(tab) == both_answered
}

test "undoing a removal spreads a tick that was made meanwhile, but not one that was on a part" {
  tab = open_with(two_sentences)
  add(tab, on_the_first)
  tab.click("Quote: The reader takes no lock.")
  tab.click("Remove Bo Chen")
  tab.click("Undo")
  expect ticked(tab) == ["The reader takes no lock."]

  tab.click("Clear")
  tab.click("Remove Bo Chen")
  write_answer(tab, "The reader takes no lock. …")
  tab.click("Undo")
  expect peek_at_reply(tab) == both_answered
}

test "a tick that an older version saved is spread too, by an email that another tab adds" {
  tab = open_with(two_sentences)
  anchor = `"anchor":[{"line":{"paste":1,"email":0,"line":0},"word":0}]`
  tab.store(:local, "reply", "[\{{anchor},\"is_quoted\":true,\"answer\":\"It is.\"}]")
  tab.reload()
  add(open_tab("/"), on_the_first)
  expect peek_at_reply(tab) == both_answered
}

test "words that a new email had between two ticked ones aren't ticked, if they're a passage" {
  ann_wrote = "On 2 March 2026 10:00, Ann wrote:\n"
  tab = open_with("From: Bo\n\n{ann_wrote}> One.\n>\n> Three.")
  write_answer(tab, "One. Three.")
  add(tab, "From: Cy\n\n{ann_wrote}> One.\nc1\n> Two.\nc2\n> Three.\nc3")
  expect ticked(tab) == ["One.", "Three."]
}

test "a tick stays on a wrapped line that a new email shows to be someone else's" {
  tab = open_with(spill_reply)
  write_answer(tab, "boards have no reset line …")
  add(tab, spill_original)
  expect peek_at_reply(tab).contains("at every probe.")
    and peek_at_reply(tab).ends_with("> Fine by me.\n\nIt is.\n")
}

test "a passage that's cut again and again within a line keeps its words, and then the answer" {
  sentences = List.filled_by(5, at => "Point{at} is one to see.")
  tab = open_with("From: Ann\n\n{sentences.join(" ")}")
  add(tab, "From: Bo\n\nAnn wrote:\n> {sentences[0]}\n\nFirst.")
  write_answer(tab, "{sentences[1]} …")
  for cut in [3, 1] {
    add(tab, "From: Cy\n\nAnn wrote:\n> {sentences[cut]}\n\nLater{cut}.")
  }

  expect peek_at_reply(tab).lines() == [
    "Ann wrote:",
    "> {sentences[1]}",
    ">",
    "> {sentences[2]} {sentences[3]}",
    ">",
    "> {sentences[4]}",
    "",
    "It is.",
  ]
}
