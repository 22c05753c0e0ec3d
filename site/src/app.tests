import test_tabs { css, open_tab }

with test_tabs

test "a pasted email becomes a conversation" {
  tab = open_tab("/")
  tab.type(
    "Email",
    "From: Bo\n\nAnn wrote:\n> It races. Is that bad?\n\nVery.\n\n> Shall I fix it?\n\nPlease.",
  )
  tab.click("Untangle")
  expect tab.texts(css(".speaker")) == ["Ann", "Bo", "Ann", "Bo"]
  expect tab.texts(css(".speech"))
    == ["It races. Is that bad?", "Very.", "Shall I fix it?", "Please."]
  expect tab.texts(css(".speech mark")) == ["Is that bad?", "Shall I fix it?"]
  expect tab.count(css(".exchange")) == 2
}

test "every screen fits a phone" {
  tab = open_tab("/")
  tab.resize(360, 740)
  for step in ["Try an example", "Quote exchange 3", "Stages", "Reply (12)"] {
    expect not tab.overflows_horizontally(css("html"))
    tab.click(step)
  }

  expect not tab.overflows_horizontally(css("html"))
}
