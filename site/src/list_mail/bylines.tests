// A byline is a From line and a Date line that introduce a quotation.
import ../testing/helpers { quote, read_emails, turns_of }

const applied = """
  From: Bo Chen <bo@example.com>
  Date: Mon, 2 Mar 2026 12:00:00 +0000
  Subject: Re: foo

  From: Ann Lee <ann@example.org>
  Date: Mon, 2 Mar 2026 10:00:00 +0000

  > The probe path leaks the clock.

  Applied, thanks.
  """

test "a From line and a Date line above a quotation are its attribution" {
  expect read_emails([applied]).map(email => email.envelope.sender?.name else "") == ["Bo Chen"]
  expect turns_of([applied])
    == ["Ann Lee: The probe path leaks the clock.", "Bo Chen, answering Ann Lee: Applied, thanks."]
}

test "a header with a Subject starts an email, even above a quotation" {
  paste = """
    From: Bo Chen <bo@example.com>
    Date: Mon, 2 Mar 2026 09:00:00 +0000
    Subject: foo

    Does the probe path leak the clock?

    From: Ann Lee <ann@example.org>
    Date: Mon, 2 Mar 2026 10:00:00 +0000
    Subject: Re: foo

    > Does the probe path leak the clock?

    It does.
    """
  expect read_emails([paste]).size == 2
  expect turns_of([paste])
    == ["Bo Chen: Does the probe path leak the clock?", "Ann Lee, answering Bo Chen: It does."]
}

type Attribution = sentence | from_and_date | date_and_from | folded_from | missing
data Reply { attribution: Attribution, greets: Bool, leaves_gap: Bool }
type Replies = List<Reply> where it.size <= 4

// What may come before an email in a paste, and what then tells that it's a new one.
type Start = first | after_separator | with_subject

const writers: List<Text> = ["Ann Lee", "Bo Chen", "Cy Roy", "Di Fox", "Ed Kim"]

fn attribute(number: Int, attribution: Attribution) -> Text {
  (name, date) = (writers[number], "Mon, 2 Mar 2026 10:0{number}:00 +0000")
  match attribution {
    :sentence => "On {date}, {name} wrote:\n"
    :from_and_date => "From: {name}\nDate: {date}\n"
    :date_and_from => "Date: {date}\nFrom: {name}\n"
    :folded_from => "From: {name}\n <w{number}@example.org>\nDate: {date}\n"
    :missing => ""
  }
}

test "however each reply introduces its quotation, every sentence is its writer's" (
  replies: Replies,
  start: Start,
) {
  var body = "Point 0.\n", expected: List<(Text, Text)> = []
  for quoted, reply in replies {
    name = if reply.attribution == :missing { "Unattributed" } else { writers[quoted] }
    expected.push((name, "Point {quoted}."))
    greeting = if reply.greets { "Hello {quoted + 1}.\n\n" } else { "" }
    gap = if reply.leaves_gap { "\n" } else { "" }
    body =
      "{greeting}{attribute(quoted, reply.attribution)}{gap}{quote(body)}\nPoint {quoted + 1}.\n"
  }

  expected.push((writers[replies.size], "Point {replies.size}."))
  header = attribute(replies.size, :from_and_date)
  paste = match start {
    :first => "{header}\n{body}"
    :after_separator => "From: Zed\n\nHi.\n\nFrom w Mon Mar  2 10:00:00 2026\n{header}\n{body}"
    :with_subject => "From: Zed\n\nHi.\n\n{header}Subject: foo\n\n{body}"
  }

  expect read_emails([paste]).size == if start == :first { 1 } else { 2 }
  said = turns_of([paste]).filter(turn => turn.contains("Point")).map(turn => {
    (heading, words) = turn.cut_text(": ")
    ("{heading.cut(',').0}", "{words else ""}")
  })

  expect said == expected
}

test "a quoted byline whose quotation was cut doesn't take the words below it" {
  paste =
    "From: Cy Roy\n\nBo Chen wrote:\n{quote(attribute(0, :from_and_date))}>\n> Applied.\n\nGood."
  expect turns_of([paste]) == ["Bo Chen: Applied.", "Cy Roy, answering Bo Chen: Good."]
}

test "a From line and a Date line that open a quotation are its header" {
  paste = "From: Cy Roy\n\nSee this.\n\n{quote(attribute(0, :from_and_date))}>\n> It leaks."
  expect turns_of([paste]).has("Ann Lee: It leaks.")
}

// What else shows that the words under an attribution are the named person's.
type Sign = nothing | markers | subject | own_email | another_quotation

// A writer who cut her whole quotation could have sent the same, so something has to show it.
test "words straight after an attribution are the named person's, but in doubt unless that's shown" (
  is_byline: Bool,
  shown_by: Sign,
) {
  words = "The probe path leaks the clock."
  attribution =
    attribute(0, if is_byline or shown_by == :subject { :from_and_date } else { :sentence })
  below = match shown_by {
    :markers => "\n> {words}"
    :subject => "Subject: foo\n\n{words}"
    else => "\n{words}"
  }

  var pastes: List<Text> = ["From: Bo Chen\n\nHello.\n\n{attribution}{below}"]
  if shown_by == :own_email { pastes.push("{attribute(0, :from_and_date)}\n{words}") }
  if shown_by == :another_quotation { pastes.push("{attribute(0, :sentence)}> {words}") }
  expect turns_of(pastes).filter(turn => turn.contains(words))
    == ["Ann Lee{if shown_by == :nothing { "?" } else { "" }}: {words}"]
}
