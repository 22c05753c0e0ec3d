// A header in an email's body belongs to a patch or a quotation, and doesn't start another email.
import ../reading/email { Paste }
import ../thread/helpers { quote, turns_in }

pub const ann = "From: Ann Lee <ann@example.org>\nDate: Mon, 2 Mar 2026 09:00:00 +0000\n"
pub const bo = "From: Bo Chen <bo@example.org>\nDate: Mon, 2 Mar 2026 11:00:00 +0000\n"
const separator = "From someone@example.org Mon Mar  2 09:00:00 2026\n"

fn read(text: Str, is_file: Bool) -> List<email.Email> {
  email.read_all([Paste { id: 0, text, is_file }])
}

fn code_in(emails: [email.Email]) -> List<Text> {
  emails.flat_map(each => each.lines.filter(line => line.role == :code).map(line => copy line.text))
}

test "a patch under scissors stays below the words that introduce it, and is decoded" {
  body = """
    Try this.

    {each("-- >8 --", "---8<---")}
    From: Bo Chen <bo@example.org>
    Subject: [PATCH] mm: scale

    Scale the size first.

    @@ -1 +1 @@
    -n = size;
    +n = size >> shift;
    """
  source = "{bo}Content-Transfer-Encoding: quoted-printable\n\n{body.replace("=", "=3D")}\n"
  emails = read(source, each(true, false))
  expect emails.size == 1 and turns_in(emails) == ["Bo Chen: {body}"]
}

const nak = """
  This is the patch.

  From: Ann Lee <ann@example.org>
  Subject: [PATCH] mm: scale

  Scale the size first.

  I think that Ann is wrong, so NAK.
  """

test "a patch's From and Subject are code, and the words below them stay the writer's" {
  emails = read("{bo}\n{nak}\n", true)
  expect emails.size == 1 and turns_in(emails) == ["Bo Chen: {nak}"]
  expect code_in(emails) == ["From: Ann Lee <ann@example.org>", "Subject: [PATCH] mm: scale"]

  mbox = read("{separator}{ann}\nHello.\n\n{separator}{bo}\n{nak}\n", true)
  expect mbox.size == 2 and turns_in(mbox) == ["Ann Lee: Hello.", "Bo Chen: {nak}"]
}

pub const private_header = """
  From: Bo Chen <bo@example.org>
  Date: Mon, 2 Mar 2026 11:00:00 +0800
  To: Ann Lee <ann@example.org>
  Message-ID: <2@example.org>

  """

pub const private_body = """
  No.

  From: Ann Lee <ann@example.org>
  Date: Monday, March 2, 2026 at 10:00 AM
  To: Bo Chen <bo@example.org>, list@example.org
  Subject: Locks

  Merge it?
  """

const answered: List<Text> = ["Ann Lee: Merge it?", "Bo Chen, replying to Ann Lee: No."]

test "Outlook for Mac's header introduces a quotation, with or without an HTML part" {
  parts = "Content-Type: multipart/alternative; boundary=b\n\n--b\nContent-Type: text/plain\n\n"
    + "{private_body}\n--b\nContent-Type: text/html\n\n<p>No.</p>\n--b--\n"
  emails = read(private_header + each("\n{private_body}", parts), each(true, false))
  expect emails.size == 1 and turns_in(emails) == answered
}

test "a second header with a Message-ID starts an email in a paste, but not in a file" {
  text = "{private_header}\n{private_body.replace("Locks", "Locks\nMessage-ID: <1@example.org>")}"
  expect read(text, false).size == 2
  expect read(text, true).size == 1 and turns_in(read(text, true)) == answered
}

test "a file is one email even if a field with a dot in its name is above its From" {
  emails = read("Received: by x\nX-example.org-MailScanner: clean\n{bo}\nHello.\n", true)
  expect emails.size == 1 and turns_in(emails) == ["Bo Chen: Hello."]
}
