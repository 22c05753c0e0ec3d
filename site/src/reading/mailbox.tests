test "a pasted field keeps its names and spellings, and what's wrong with it" {
  field = `"Chen, Bo" <Bo@x.org>; =?UTF-8?Q?Zo=C3=AB=0ARoy?= <zoe@x.org>, nobody:;, <>, <cy@x.org, di@x.org`
  expect read_field(field).map(entry => entry.text())
    == [`"Chen, Bo" <Bo@x.org>`, "Zoë Roy <zoe@x.org>", "<cy@x.org, di@x.org"]
}

test "an entry with no address, or with two, isn't an address" {
  entry = each(
    "Greg",
    "Greg <>",
    "greg@",
    "Greg greg@x.org",
    "<a@x.org",
    "a@x.org b@x.org",
    "a@x.org <b@x.org>",
    "A <a@x.org> B <b@x.org>",
    `"A" <a@x.org> "B" <b@x.org>`,
    "A <a@x.org,b@x.org>",
    "a@x.org\nBcc: b@x.org",
  )
  expect Mailbox.read(entry).checked() is none
}

test "any name is read back as it was written" (name: Text) {
  entry = Mailbox(each(name, `Bo "B\" <b@x.org>, {name}`), "Bo+mm@x.org")
  expect Mailbox.read(entry.text()) == entry and entry.checked() is not none
}
