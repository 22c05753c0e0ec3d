import test_tabs { css, open_tab }
import ../testing/emails { lock_answer, lock_question }
import ../testing/pages { add, copy_conversation, enter_name, open_example, open_with }

with test_tabs

test "the reply quotes what's ticked in the conversation's order, with the answers under it" {
  tab = open_example()
  tab.click("Quote: Not for this window. It …")
  tab.click("Quote: It has survived two days …")
  tab.click("Quote: Those numbers are from one …")
  expect tab.is_visible("3 passages picked")
  tab.click("Write the reply")
  tab.type("Answer: Not for this window. It …", "Agreed.")
  tab.click("Leave out: Those numbers are from one …")
  tab.click("Copy the reply")
  expect tab.copied() == """
    On Tue, Mar 03, 2026 at 10:26:51AM +0100, Tomas Lindqvist wrote:
    > On Tue, Mar 3, 2026 at 4:14 AM, Ngozi Okafor wrote:
    > > It has survived two days of xfstests. I'd like to get it into the next
    > > merge window.
    >
    > Not for this window. It needs a full cycle in linux-next.

    Agreed.

    """
}

test "a whole exchange is picked and left out with one button" {
  tab = open_example()
  tab.click("Quote exchange 1")
  expect tab.count(css(".picked")) == 3 and tab.is_visible("Reply (3)")
  tab.click("Quote: Which workload is that? I …")
  tab.click("Quote exchange 1")
  expect tab.count(css(".picked")) == 3
  tab.click("Leave out exchange 1")
  tab.click("Reply")
  expect tab.is_visible("Nothing is quoted yet")
}

test "an answer outlasts being unticked, a reload, and its email being swapped for another copy" {
  tab = open_with(lock_answer)
  add(tab, lock_question)
  tab.click("Quote: The reader takes no lock. …")
  tab.click("Write the reply")
  tab.type("Answer: The reader takes no lock. …", "It is.")
  tab.click("Conversation")
  tab.click("Clear")
  tab.click("Remove Ann")
  tab.reload()
  expect tab.count(css(".picked")) == 0
  tab.click("Quote: The reader takes no lock. …")
  tab.click("Write the reply")
  tab.click("Copy the reply")
  expect tab.copied() == "Ann wrote:\n> The reader takes no lock. Is that bad?\n\nIt is.\n"
}

test "a corrected name is the one in the reply" {
  tab = open_with("From: Bo\n\n> \tif (x)  \n\nWhy?")
  tab.click("Quote: if (x)")
  tab.click(css(".doubt"))
  enter_name(tab, "Ann")
  tab.click("Write the reply")
  tab.click("Copy the reply")
  expect tab.copied() == "Ann wrote:\n> \tif (x)  \n"
}

test "starting over erases the reply" {
  tab = open_example()
  tab.click("Quote exchange 1")
  tab.click("Write the reply")
  tab.click("Start over")
  tab.click("Erase them")
  expect tab.stored(:local, "reply") == "[]"
  tab.click("Try an example")
  expect tab.count(css(".exchange")) == 4 and tab.count(css(".picked")) == 0
}

test "two tabs can each answer a passage" {
  first = open_with(lock_answer)
  first.click("Quote exchange 1")
  first.click("Write the reply")
  second = open_tab("/")
  second.click("Write the reply")
  first.type("Answer: Very.", "One.")
  second.type("Answer: The reader takes no lock. …", "Two.")
  expect first.value("Answer: The reader takes no lock. …") == "Two."
    and second.value("Answer: Very.") == "One."
}

test "the conversation can be copied or downloaded" {
  tab = open_with(lock_answer)
  expect copy_conversation(tab)
    == "[Ann]\nThe reader takes no lock. Is that bad?\n\n[Bo, answering Ann]\nVery.\n"
  tab.click("Download the conversation")
  expect tab.downloads().map(file => copy file.name) == ["conversation.txt"]
}

test "the preview shows the reply, with the quotations shaded" {
  tab = open_with(lock_answer)
  tab.click("Quote: Very.")
  tab.click("Write the reply")
  tab.type("Answer: Very.", "Sadly.")
  expect tab.texts(css(".preview pre")) == ["Bo wrote: > Very. Sadly."]
  expect tab.texts(css(".preview .quoted")) == ["> Very."]
}
