// A header in an email's body belongs to a patch or a quotation, and doesn't start another email.
import random
import ../reading/email { Paste }
import ../testing/emails { ann_header, bo_header, git_line, private_body, private_header }
import ../testing/helpers { code_in, quote, turns_in }

const separator = "From someone@example.org Mon Mar  2 09:00:00 2026\n"

fn read(text: Str, is_file: Bool) -> List<email.Email> {
  email.read_all([Paste { id: 0, text, is_file }])
}

test "a patch under scissors stays below the words that introduce it, and is decoded" {
  body = """
    Try this.

    {each("-- >8 --", "---8<---")}
    From: Bo Chen <bo@example.org>
    Subject: [PATCH] mm: scale

    Scale the size first.

    @@ -1 +1 @@
    -n = size;
    +n = size >> shift;
    """
  source = "{bo_header}Content-Transfer-Encoding: quoted-printable\n\n{body.replace("=", "=3D")}\n"
  emails = read(source, each(true, false))
  expect emails.size == 1 and turns_in(emails) == ["Bo Chen: {body}"]
}

const nak = """
  This is the patch.

  From: Ann Lee <ann@example.org>
  Subject: [PATCH] mm: scale

  Scale the size first.

  I think that Ann is wrong, so NAK.
  """

test "a patch's From and Subject are code, and the words below them stay the writer's" {
  emails = read("{bo_header}\n{nak}\n", true)
  expect emails.size == 1 and turns_in(emails) == ["Bo Chen: {nak}"]
  expect code_in(emails) == ["From: Ann Lee <ann@example.org>", "Subject: [PATCH] mm: scale"]

  mbox = read("{separator}{ann_header}\nHello.\n\n{separator}{bo_header}\n{nak}\n", true)
  expect mbox.size == 2 and turns_in(mbox) == ["Ann Lee: Hello.", "Bo Chen: {nak}"]
}

const answered: List<Text> = ["Ann Lee: Merge it?", "Bo Chen, replying to Ann Lee: No."]

test "Outlook for Mac's header introduces a quotation, with or without an HTML part" {
  parts = "Content-Type: multipart/alternative; boundary=b\n\n--b\nContent-Type: text/plain\n\n"
    + "{private_body}\n--b\nContent-Type: text/html\n\n<p>No.</p>\n--b--\n"
  emails = read(private_header + each("\n{private_body}", parts), each(true, false))
  expect emails.size == 1 and turns_in(emails) == answered
}

test "a second header with a Message-ID starts an email in a paste, but not in a file" {
  text = "{private_header}\n{private_body.replace("Locks", "Locks\nMessage-ID: <1@example.org>")}"
  expect read(text, false).size == 2
  expect read(text, true).size == 1 and turns_in(read(text, true)) == answered
}

test "a file is one email even if a field with a dot in its name is above its From" {
  emails = read("Received: by x\nX-example.org-MailScanner: clean\n{bo_header}\nHello.\n", true)
  expect emails.size == 1 and turns_in(emails) == ["Bo Chen: Hello."]
}

// Any of these might be taken for the start of an email.
const scraps: List<Text> = [
  "\n",
  "Some words.\n",
  "-- >8 --\n",
  "From the log, at 10:30:15:\n",
  separator,
  "{git_line}\n",
  ann_header,
  "{ann_header}To: list@example.org\nMessage-ID: <1@example.org>\n",
  "From: Cy Diaz\nSubject: [PATCH] n = 1\n",
]

type Bodies = List<List<u8>> where 1 <= it.size <= 3

test "whatever their bodies say, a file has just the emails that were put in it, each whole" (
  bodies: Bodies,
  is_encoded: Bool,
  is_mbox: Bool,
) {
  var file = "", written = List<Text>()
  for choices in if is_mbox { bodies[..] } else { bodies[..1] } {
    var middle = choices.map(choice => copy scraps[choice % scraps.size]).join("")
    if is_mbox { middle = middle.replace(separator, ">{separator}") }
    body = "Hi.\n{middle}a = 1\n"
    written.push(body)
    file.add(if is_mbox { "{separator}{bo_header}" } else { bo_header })
    if is_encoded { file.add("Content-Transfer-Encoding: quoted-printable\n") }
    file.add("\n{if is_encoded { body.replace("=", "=3D") } else { body }}\n")
  }

  emails = read(file, true)
  expect emails.map(each => copy each.envelope.body) == written
  expect emails.all(each => each.envelope.sender?.name == "Bo Chen")
}

table Lead | text: Str {
  nothing  | ""
  scissors | "-- >8 --\n"
  tight    | "---8<---\n\n"
  leading  | ">8------\n"
  worded   | "--8<---------cut here---------start--------->8---\n"
  rule     | "--------\n"
}

table Subject | text: Str {
  missing     | ""
  plain       | "Subject: Locks\n"
  patch       | "Subject: [PATCH v2 1/3] mm:\n scale\n"
  reply       | "Subject: Re: [PATCH] mm: scale\n"
}

// Someone may quote the whole email that has the header.
type Copies = own | quoted | both

test "the words below a header are the writer's if it's a patch's, and otherwise the named person's" (
  lead: Lead,
  subject: Subject,
  has_date: Bool,
  has_to: Bool,
  has_more: Bool,
  seed: u32,
  is_file: Bool,
  copies: Copies,
) {
  var fields: List<Text> = ["From: Ann Lee <ann@example.org>\n", subject.text]
  if has_date or subject == :missing { fields.push("Date: Mon, 2 Mar 2026 09:00:00 +0000\n") }
  if has_to { fields.push("To: bo@example.org,\n\tlist@example.org\n") }
  var rng = random.new(seed)
  rng.shuffle(edit fields)
  header = fields.join("") + (if has_more { "MIME-Version: 1.0\n" } else { "" })
  (above, below) = ("Here is what I have for you.", "Scale the size first, and then check it.")
  body = "{above}\n\n{lead.text}{header}\n{below}\n"

  is_patch = lead is not :nothing | :rule or (subject == :patch and not has_to)
  is_bare = subject == :missing and not has_to and not has_more
  var pastes =
    [Paste { id: 0, text: "{bo_header}Message-ID: <2@example.org>\n\n{body}", is_file }].list()

  // Inside a quotation, a bare From and Date may have been left behind by a quoter.
  if copies != :own and not is_bare {
    if copies == :quoted { pastes.clear() }
    pastes.push(Paste { id: 1, text: "From: Cy\n\nBo Chen wrote:\n{quote(body)}", is_file })
  }

  emails = email.read_all(pastes)
  expect emails.size == pastes.size
  if is_patch {
    expect turns_in(emails) == ["Bo Chen: {body.trim_end()}"]
    expect header.lines().all(line => code_in(emails).has(line))
  } else {
    name = if is_bare { "Ann Lee?" } else { "Ann Lee" }
    rest = "{above}\n\n{lead.text}"
    expect turns_in(emails) == ["{name}: {below}", "Bo Chen, replying to {name}: {rest.trim_end()}"]
  }
}

test "each From and Date in a file names the words below it, in doubt" {
  cy_header = ann_header.replace("Ann Lee <ann", "Cy <cy")
  emails = read("{bo_header}\nOne.\n\n{ann_header}\nTwo.\n\n{cy_header}\nThree.", true)
  expect emails.size == 1
    and turns_in(emails)
      == ["Cy?: Three.", "Ann Lee?, replying to Cy?: Two.", "Bo Chen, replying to Ann Lee?: One."]
}

test "a header is read as Outlook's is, but keeps the writer's line above it" {
  header = "From: =?utf-8?Q?Zo=C3=AB?=\nDate: today\nTo: a@example.org,\nb@example.org\nSubject: x"
  expect turns_in(read("{bo_header}\nNAK: see below\n{header}\n\nMerge it?", true))
    == ["Zoë: Merge it?", "Bo Chen, replying to Zoë: NAK: see below"]
}

test "a patch's header still names a quotation that it opens, or one under a banner" {
  patch = "From: Ann Lee\nSubject: [PATCH] mm: scale\n\nMerge it?\n"
  below = each(quote(patch), "-----Original Message-----\n{patch}")
  expect turns_in(read("{bo_header}\nNo.\n\n{below}", true)) == answered
}

test "an email that ends with scissors doesn't swallow the next one in an mbox" {
  text = "{separator}{ann_header}\nHello.\n-- >8 --\n\n{separator}{bo_header}\nHi."
  expect read(text, each(true, false)).size == 2
}

test "an attached email is a quotation" {
  attached = "{ann_header}Content-Transfer-Encoding: quoted-printable\n\n> Is n=3D1?\n\nIt is.\n"
  parts = "--b\n\nNo.\n--b\nContent-Type: message/rfc822\n\n{attached}--b--\n"
  expect turns_in(read("{bo_header}Content-Type: multipart/mixed; boundary=b\n\n{parts}", true))
    == [
      "Unattributed: Is n=1?",
      "Ann Lee, answering Unattributed: It is.",
      "Bo Chen, replying to Ann Lee: No.",
    ]
}

test "a text that an older version saved, which may not be a file, is still split as a paste" {
  expect email.read_all([
    Paste { id: 0, text: "{bo_header}\nHi.\n\n{ann_header}To: Bo\n\nHello.\n" },
  ]).size == 2
}
