import test_tabs { css }
import ../testing/emails { lock_answer, lock_question, spill_end, spill_original, spill_reply }
import ../testing/pages { add, copy_conversation, open_example, open_with, speakers, speeches }

with test_tabs

const rewrapped = """
  From: Bo

  Ann wrote:
  > The reader takes no lock at all, so by the time that it looks at the
  entry
  > it may be gone.

  True.
  -- 
  Bo
  """

test "each stage says how much it found in the example" {
  tab = open_example()
  tab.click("Stages")
  expect tab.texts(css(".tally")) == [
    "94 lines",
    "10 layers",
    "8 found",
    "6 lines repaired",
    "8 lines left out",
    "16 lines kept exactly",
    "14 lines folded",
  ]

  tab.type("Email to inspect", "2. Wei Zhang")
  expect tab.texts(css(".tally"))[1..3] == ["1 layer", "1 found"]
}

test "a stage marks its own lines, and a repaired line moves only at its stage" {
  tab = open_with(rewrapped)
  tab.click("Stages")
  expect tab.count(css(".rail")) == 0 and tab.is_visible("> it may be gone.")
  tab.click(css(".title", text: "Attributions"))
  expect tab.texts(css(".found .text")) == ["Ann wrote:"] and tab.count(css(".rail")) == 2
  tab.click(css(".title", text: "Rewrapping"))
  expect tab.texts(css(".found .text")) == ["entry"] and tab.count(css(".rail")) == 3
  tab.click(css(".title", text: "Signatures"))
  expect tab.texts(css(".found .text")) == ["--", "Bo"]
}

test "a wrong repair can be overruled, and the correction undone" {
  tab = open_with(rewrapped)
  tab.click("Stages")
  tab.click("entry")
  tab.click("Give it to")
  tab.click("Bo (layer 0)")
  tab.reload()
  expect speakers(tab) == ["Ann", "Bo", "Ann", "Bo"] and speeches(tab)[1] == "entry"

  tab.click("Stages")
  expect tab.texts(css(".tally"))[3] == "0 lines repaired"
  tab.click("entry")
  tab.click("Undo my correction")
  tab.click("Conversation")
  expect speakers(tab) == ["Ann", "Bo"]
}

test "a repair that another copy shows is listed under Rewrapping, and can be overruled too" {
  tab = open_with(spill_reply)
  add(tab, spill_original)
  expect speakers(tab) == ["Ann Lee", "Bo Chen"] and speeches(tab)[1] == "Fine by me."
  tab.click("Stages")
  tab.click(css(".title", text: "Rewrapping"))
  expect tab.texts(css(".found .text")) == [spill_end]
  tab.click(spill_end)
  tab.click("Give it to")
  tab.click("Bo Chen (layer 0)")
  tab.click("Conversation")
  expect speeches(tab)[1].starts_with(spill_end)
}

test "a line can be rescued from a signature, made code, or left out" {
  tab = open_with("From: Bo\n\nOne.\na  b\n-- \nPS: it's urgent")
  tab.click("Stages")
  for (line, choice) in [
    ("PS: it's urgent", "It's prose"), ("a b", "It's code"), ("One.", "Leave it out"),
  ] {
    tab.click(line)
    tab.click(choice)
  }

  tab.click("Conversation")
  expect copy_conversation(tab) == "[Bo]\na  b\n\nPS: it's urgent\n"
}

test "a passage is found in the email that it's shown from, even if that's removed afterward" {
  tab = open_with(lock_answer)
  add(tab, lock_question)
  tab.click("Find in the email: Shall I fix it?")
  expect tab.is_focused("Shall I fix it?")
  tab.click("Conversation")
  tab.click("Remove Ann")
  tab.click("Stages")
  expect tab.is_visible("Very.")
}

test "the conversation says so if every line has been left out" {
  tab = open_with("Hello there.")
  tab.click("Stages")
  tab.click("Hello there.")
  tab.click("Leave it out")
  tab.click("Conversation")
  expect tab.has_text(css(".empty"), "Every line has been left out.")
}

test "each rail has the color of its layer's speaker" {
  tab = open_with("From: Cy\n\nBo wrote:\n> Ann wrote:\n> > a\n> b\nc")
  expect tab.texts(css(".voice-1 .speaker")) == ["Ann"]
  tab.click("Stages")
  tab.click(css(".title", text: "Attributions"))
  expect [1, 2, 3].map(color => tab.count(css(".rail.voice-{color}"))) == [1, 3, 0]
}
