import test_tabs { css, open_tab }
import ../testing/emails {
  ann_wrote, boot_log, colon_reply, rivals_original, rivals_reply, unmarked_reply,
}
import ../testing/pages {
  add, copy_conversation, enter_name, name_first_doubt, open_example, open_with, peek_at_reply,
  speakers, speeches,
}

with test_tabs

const nameless =
  "From: Bo Chen\n\n> The reader takes no lock at all.\n\nTrue.\n\n> Shall I fix it?\n\nPlease."

const colon_reason =
  "It's quoted under a line that ends in a colon, so it may be from somewhere else."

const rivals_reason =
  "It has no attribution of its own, and more than one person is quoted above it."

test "naming a speaker names the whole message, and can be taken back" {
  tab = open_with(nameless)
  expect speakers(tab) == ["Unattributed", "Bo Chen", "Unattributed", "Bo Chen"]
  expect tab.texts(css(".doubts h2")) == ["1 speaker to check"]

  tab.click(css(".doubt"))
  enter_name(tab, "  Ann   Lee ")
  tab.reload()
  expect speakers(tab) == ["Ann Lee", "Bo Chen", "Ann Lee", "Bo Chen"]
  expect tab.texts(css(".relation")) == ["answering Ann Lee", "answering Ann Lee"]
  expect tab.is_visible("No speakers are in doubt.")

  tab.click(css("#passage-1 .speaker"))
  tab.click("Go by the emails")
  expect speakers(tab) == ["Unattributed", "Bo Chen", "Unattributed", "Bo Chen"]
}

test "a name that's typed in another case is the person who's already there" {
  tab = open_with(nameless)
  tab.click(css(".doubt"))
  enter_name(tab, "bo chen")
  expect tab.texts(css(".people .name")) == ["Bo Chen"]
    and tab.texts(css(".people small")) == ["2 messages"]
}

test "a half-typed name is dropped with the dialog" {
  tab = open_with(nameless)
  tab.click(css(".doubt"))
  tab.type("Name", "An")
  tab.click("Cancel")
  tab.click(css(".doubt"))
  expect tab.value("Name") == "" and speakers(tab)[0] == "Unattributed"
}

test "a correction follows its message as emails come and go" {
  tab = open_with(nameless)
  tab.click(css(".doubt"))
  enter_name(tab, "Ann")
  add(tab, "Hello.\n\nThe reader takes no lock at all.\n\nShall I fix it?")
  expect speakers(tab) == ["Ann", "Bo Chen", "Ann", "Bo Chen"]
    and speeches(tab)[0].starts_with("Hello.")
}

test "when two emails disagree, neither is believed until the reader chooses" {
  quote = "> The reader takes no lock, so the entry may be freed while it looks at it."
  tab = open_with("From: Cy\n\nAnn wrote:\n{quote}\n\nTrue.")
  add(tab, "From: Di\n\nBo wrote:\n{quote}\n\nFalse.")
  expect speakers(tab) == ["Unattributed", "Cy", "Di"]
  expect tab.texts(css(".doubt small")) == ["The emails disagree: Ann or Bo."]

  tab.click(css(".doubt"))
  expect tab.texts(css(".choice > span:last-child")) == ["Ann", "Bo", "Cy", "Di"]
  tab.click("Mark as unattributed")
  expect speakers(tab)[0] == "Unattributed" and tab.is_visible("No speakers are in doubt.")
}

test "the dialog goes if another tab removes what it's asking about" {
  tab = open_with(nameless)
  add(tab, "From: Cy\n\nSomething else.")
  tab.click(css(".doubt"))
  expect tab.is_visible("Who wrote this?")
  open_tab("/").click("Remove Bo Chen")
  expect not tab.is_visible("Who wrote this?") and speakers(tab) == ["Cy"]
}

test "the example has five people and two doubts" {
  tab = open_example()
  expect tab.texts(css(".doubt strong")) == ["Wei Zhang?", "Unattributed"]
  expect tab.texts(css(".people .name"))
    == ["Ngozi Okafor", "Tomas Lindqvist", "Priya Raman", "Wei Zhang", "Unattributed"]
  expect tab.texts(css(".people small"))
    == ["4 messages", "3 messages", "2 messages", "2 messages", "1 message"]
}

test "each person's bar shows how much they said" {
  tab = open_with(nameless)
  expect tab.texts(css(".people .name")) == ["Unattributed", "Bo Chen"]
  expect tab.attribute(css(".people .voice-1 .bar"), "style") == "width: 18%;"
}

test "words that only follow an attribution, with no marker, are listed to be checked" {
  tab = open_with("From: Bo\n\nHello.\n\nOn 3 March 2026, Ann wrote:\n\nI disagree.")
  expect tab.texts(css(".doubt strong")) == ["Ann?"]
  expect tab.texts(css(".doubt small")) == ["No quote marker shows that these words were quoted."]
}

test "the words of an email that opens with an attribution, with no marker, are listed to be checked" {
  tab = open_with(unmarked_reply)
  expect speakers(tab) == ["Bo Chen?"] and tab.texts(css(".doubt strong")) == ["Bo Chen?"]
  expect tab.texts(css(".doubt small"))
    == ["The email opens with an attribution and has no markers, so this may be a quotation."]
  name_first_doubt(tab, "Bo Chen")
  expect speakers(tab) == ["Bo Chen"] and tab.is_visible("No speakers are in doubt.")
}

test "a quotation under a colon is listed to be checked, and naming it renames nothing else" {
  tab = open_with("{colon_reply}\n\nAnd this:\n\n> Oops.\n\nSee?\n\n> Shall I fix it?")
  expect tab.texts(css(".doubt q")) == [boot_log, "Oops."]
  expect tab.texts(css(".doubt small"))[0] == colon_reason
  name_first_doubt(tab, "The kernel")
  tab.reload()
  expect speakers(tab)
    == ["Ann Lee", "Bo Chen", "The kernel", "Bo Chen", "Ann Lee?", "Bo Chen", "Ann Lee"]
  expect tab.texts(css(".people .name")) == ["Bo Chen", "Ann Lee", "The kernel"]

  tab.click("Quote exchange 2")
  expect peek_at_reply(tab).contains("The kernel wrote:\n> > {boot_log}\n")
}

test "a quotation's name doesn't spread when another copy shows that it's part of the message" {
  tab = open_with(colon_reply)
  name_first_doubt(tab, "The kernel")
  add(tab, "From: Cy\n\n{ann_wrote}\n> {boot_log}")
  expect speakers(tab) == ["Ann Lee", "Bo Chen", "Ann Lee", "Bo Chen"]
  tab.click("Remove Cy")
  expect speakers(tab) == ["Ann Lee", "Bo Chen", "The kernel", "Bo Chen"]
}

test "a name that's given to the whole message goes to a quotation under a colon, in doubt" {
  tab = open_with(colon_reply)

  // An older version saved this when the log was clicked.
  anchor = `"anchor":[{"line":{"paste":1,"email":0,"line":5},"word":0,"depth":1}]`
  tab.store(:local, "speakers", "[\{{anchor},\"name\":\"Di\"}]")
  tab.reload()
  expect speakers(tab) == ["Di", "Bo Chen", "Di?", "Bo Chen"]
  name_first_doubt(tab, "The kernel")
  expect speakers(tab) == ["Di", "Bo Chen", "The kernel", "Bo Chen"]
}

test "a quotation that could be either of two people's is listed, and naming it renames nothing else" {
  tab = open_with(rivals_reply)
  expect tab.texts(css(".doubt strong")) == ["Cy Diaz?"]
  expect tab.texts(css(".doubt q")) == ["The error path leaks."]
  expect tab.texts(css(".doubt small")) == [rivals_reason]
  name_first_doubt(tab, "Ann Lee")
  tab.reload()
  expect speakers(tab) == ["Ann Lee", "Bo Chen", "Cy Diaz", "Bo Chen", "Ann Lee", "Bo Chen"]
  expect tab.is_visible("No speakers are in doubt.")
}

test "correcting the second of two people renames a quotation that could be either's, in doubt" {
  tab = open_with(rivals_reply)
  tab.click(css(".speaker", text: "Cy Diaz"))
  enter_name(tab, "Di Fox")
  expect speakers(tab) == ["Ann Lee", "Bo Chen", "Di Fox", "Bo Chen", "Di Fox?", "Bo Chen"]
  expect tab.texts(css(".doubt small")) == [rivals_reason]
}

test "a quotation with both doubts is listed once, for its colon, and one email settles both" {
  tab = open_with(rivals_reply.replace("So no.", "So no. See this:"))
  leaks = "The error path leaks."
  expect speeches(tab)[4] == leaks and speakers(tab)[4] == "Cy Diaz?"
  expect tab.texts(css(".doubt q")) == [leaks] and tab.texts(css(".doubt small")) == [colon_reason]

  add(tab, rivals_original)
  text = copy_conversation(tab)
  expect text.count(leaks) == 1
  expect text.ends_with("[Ann Lee]\n{leaks}\n\n[Bo Chen, answering Ann Lee]\nYes.\n")
  expect tab.is_visible("No speakers are in doubt.")
}
