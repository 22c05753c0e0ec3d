import test_tabs { css, open_tab }
import ./testing/pages { add, open_example, open_with, speakers, speeches, toggle }

with test_tabs

test "a pasted email becomes a conversation" {
  tab = open_tab("/")
  tab.type(
    "Email",
    "From: Bo\n\nAnn wrote:\n> It races. Is that bad?\n\nVery.\n\n> Shall I fix it?\n\nPlease.",
  )
  tab.click("Untangle")
  expect tab.texts(css(".speaker")) == ["Ann", "Bo", "Ann", "Bo"]
  expect tab.texts(css(".speech"))
    == ["It races. Is that bad?", "Very.", "Shall I fix it?", "Please."]
  expect tab.texts(css(".speech mark")) == ["Is that bad?", "Shall I fix it?"]
  expect tab.count(css(".exchange")) == 2
}

test "every screen fits a phone" {
  tab = open_tab("/")
  tab.resize(360, 740)
  for step in ["Try an example", "Quote exchange 3", "Stages", "Reply (12)"] {
    expect not tab.overflows_horizontally(css("html"))
    tab.click(step)
  }

  expect not tab.overflows_horizontally(css("html"))
}

test "the example's longest exchange is read back in full" {
  tab = open_example()
  longest = `[aria-label="Exchange 3"]`
  expect tab.texts(css("{longest} .speaker")) == [
    "Ngozi Okafor", "Tomas Lindqvist", "Ngozi Okafor", "Tomas Lindqvist", "Priya Raman",
    "Ngozi Okafor", "Wei Zhang?", "Ngozi Okafor", "Unattributed", "Tomas Lindqvist", "Priya Raman",
    "Priya Raman",
  ]
  expect tab.texts(css("{longest} .speech"))[1]
    == "Nothing keeps the entry alive once you leave the read "
      + "section. Eviction can free it before the caller has taken its reference."
  expect tab.texts(css("{longest} .when"))[1..3] == ["3 Mar 2026, 10:26", "3 Mar 2026, 14:02"]
  expect tab.count(css("{longest} .listing")) == 4
  expect [0, 1, 2].map(level => tab.count(css("{longest} .indent-{level}"))) == [1, 9, 2]
}

test "what both of the example's emails quote is shown once, and says so" {
  tab = open_example()
  expect speeches(tab).count(speech => speech.contains("just to walk one bucket")) == 1
  expect tab.texts(css(".turn .badge")) == ["quoted 2×", "quoted 2×", "quoted 2×"]
  expect tab.texts(css(".summary")) == ["12 messages found in 2 emails"]
  tab.click("Remove Wei Zhang")
  expect tab.count(css(".turn .badge")) == 0 and tab.count(css(".exchange")) == 3
}

test "an answer that's out of place links back to its sentence" {
  tab = open_with("From: Ann\n\nOne thing.\n\nAnother.")
  add(tab, "From: Bo\n\nAnn wrote:\n> Another.\n\nNo.\n\n> One thing.\n\nYes.")
  expect speeches(tab) == ["One thing.", "Another.", "No.", "Yes."]
  tab.click("going back to Ann")
  expect tab.is_focused(css("#passage-0"))
}

test "words that were put into someone's mouth are set apart" {
  tab = open_with("From: Ann\n\nI will take the patch if the tests all pass.")
  add(
    tab,
    "From: Bo\n\nAnn wrote:\n> I will take the patch if the tests all pass. Or not.\n\nGood.",
  )
  expect speakers(tab) == ["Ann", "Unattributed", "Bo"] and speeches(tab)[1] == "Or not."
  expect tab.texts(css(".relation"))[0] == "quoted as Ann"
}

test "the page goes on working if the browser's storage is full, and says so" {
  tab = open_tab("/")
  tab.set_storage_full(true)
  tab.click("Try an example")
  tab.click("Quote exchange 1")
  expect tab.is_visible("3 passages picked") and tab.has_text(css("body"), "couldn't be saved")
}

test "clicking about at random breaks nothing" {
  set_time_limit(120s)
  tab = open_example()
  tab.click("Quote exchange 1")
  tab.run_random_steps(80)
}

test "code is drawn with its spacing, and the line that's answered is marked" {
  tab = open_with("> f(abcdef);\n> \tg();\n>     h();\n>  i(a,    b);\n\nWhy?")
  widths = tab.bounding_boxes(css(".listing pre span:not(:has(*))")).map(box => box.width)
  expect widths.map(width => (width * 10.0 / widths[0]).round()) == [10.0, 12.0, 8.0, 12.0]
  expect tab.texts(css(".listing [class*=mark]")) == ["i(a, b);"]
}

test "a German Outlook's header is read, and the subject's prefixes go only from the heading" {
  tab = open_with("""
    From: Bo Chen <bo@example.org>
    Subject: AW: Fwd: Locks

    No.

    Von: Ann Lee <ann@example.org>
    Gesendet: Montag, 2. März 2026 09:00
    An: Bo Chen <bo@example.org>
    Betreff: Locks

    Merge it?
    """)
  expect tab.texts(css("h1")) == ["Locks"]
  expect tab.texts(css(".summary")) == ["2 messages found in 1 email"]
  expect speakers(tab) == ["Ann Lee", "Bo Chen"] and speeches(tab) == ["Merge it?", "No."]
  expect tab.texts(css(".relation")) == ["replying to Ann Lee"]
  expect tab.is_visible("No speakers are in doubt.")
  toggle(tab, ["No."])
  expect tab.value("Subject") == "Re: AW: Fwd: Locks"
}
