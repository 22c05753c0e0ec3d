import ../testing/helpers { read_emails, reply_header, thread_of }

fn recipients(header: Header) -> Text {
  [header.to, header.cc].map(field => field.map(entry => entry.text()).join(", ")).join(" | ")
}

fn latest_of(dates: List<Text>) -> Int? {
  latest(read_emails(dates.map(date => "From: Ann\nDate: {date}\n\nHello.")))
}

test "the latest email goes by true time, with undated ones earliest and ties to the first" {
  expect latest_of(["2 Mar 2026 10:00 +0000", "2 Mar 2026 06:00 -0500", "2 Mar 2026 12:00 +0100"])
    == 1
  expect latest_of(["2 Mar 2026 10:00:01 +0000", "2 Mar 2026 10:00:02 +0000"]) == 1
  expect latest_of(["", "2 Mar 1969 10:00 +0000", "soon"]) == 1
  expect latest_of(["", "soon"]) == 0 and latest_of([]) is none
}

test "To is the Reply-To or the From, or the To of an email of mine" {
  rest = "To: b@x.org, me@X.org\nCc: B <B@x.org>\nCc: c@x.org\nBcc: d@x.org"
  expect recipients(reply_header("From: a@x.org\n{rest}")) == "a@x.org | b@x.org, c@x.org"
  expect recipients(reply_header("From: a@x.org\nReply-To: C@x.org, e@x.org\n{rest}"))
    == "C@x.org, e@x.org | b@x.org"
  expect recipients(reply_header("From: ME@x.org\nReply-To: e@x.org\n{rest}"))
    == "b@x.org | c@x.org"
}

test "an edit replaces just its own field, and still has no address twice, or mine" {
  fields = "From: a@x.org\nCc: b@x.org, c@x.org\nSubject: locks"
  header = reply_header(fields, edits: Edits { to: ["B <b@x.org>", "me@x.org", "B@x.org"] })
  expect recipients(header) == "B <b@x.org> | c@x.org" and header.subject == "Re: locks"
  emptied = reply_header(fields, edits: Edits { cc: [], subject: "" })
  expect recipients(emptied) == "a@x.org | " and emptied.subject == ""
}

test "a subject has just one Re in front, unless there's no subject" {
  expect ["re:RE : Re: x: Re: y", "Regression: x", ""].map(each => reply_subject(each))
    == ["Re: x: Re: y", "Re: Regression: x", ""]
}

test "References goes on from the email's own, and needs its Message-ID" {
  fields = "From: a@x.org\nIn-Reply-To: <9@x>\nReferences: <1@x>\n <2@x>"
  expect reply_header("{fields}\nMessage-ID: <3@x>").references == ["1@x", "2@x", "3@x"]
  header = reply_header(fields + each("", "\nMessage-ID: <3\u{85}@x>"))
  expect header.references.is_empty() and header.in_reply_to is none
}

test "someone is copied for her own email's words, and not for those that she or others only quote" {
  untangled = thread_of([
    "From: a@x.org\n\nFirst.",
    "From: b@x.org\n\nCy <c@x.org> wrote:\n> Quoted.\n\nSecond.",
    "From: d@x.org\n\nThird.",
  ])
  [first, quoted, second, third] = ["First.", "Quoted.", "Second.", "Third."].map(text => {
    untangled.passages.find_where(passage => passage.words[0].text == text) else -1
  }) else panic("there are four")

  expect quoted_senders(untangled, [first, quoted], 0).is_empty()
  expect quoted_senders(untangled, [third, second], 0).map(each => each.text())
    == ["d@x.org", "b@x.org"]
}
