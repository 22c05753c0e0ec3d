// A byline is a From line and a Date line that introduce a quotation.
import ../thread/helpers { read_emails, turns_of }

const applied = """
  From: Bo Chen <bo@example.com>
  Date: Mon, 2 Mar 2026 12:00:00 +0000
  Subject: Re: foo

  From: Ann Lee <ann@example.org>
  Date: Mon, 2 Mar 2026 10:00:00 +0000

  > The probe path leaks the clock.

  Applied, thanks.
  """

test "a From line and a Date line above a quotation are its attribution" {
  expect read_emails([applied]).map(email => email.envelope.sender?.name else "") == ["Bo Chen"]
  expect turns_of([applied])
    == ["Ann Lee: The probe path leaks the clock.", "Bo Chen, answering Ann Lee: Applied, thanks."]
}

test "a header with a Subject starts an email, even above a quotation" {
  paste = """
    From: Bo Chen <bo@example.com>
    Date: Mon, 2 Mar 2026 09:00:00 +0000
    Subject: foo

    Does the probe path leak the clock?

    From: Ann Lee <ann@example.org>
    Date: Mon, 2 Mar 2026 10:00:00 +0000
    Subject: Re: foo

    > Does the probe path leak the clock?

    It does.
    """
  expect read_emails([paste]).size == 2
  expect turns_of([paste])
    == ["Bo Chen: Does the probe path leak the clock?", "Ann Lee, answering Bo Chen: It does."]
}
