import ../testing/helpers { bodies, turns_of }

const from_ann = "From: Ann Lee <ann@example.org>\nDate: Tue, 3 Mar 2026 09:14:02 +0100\n"

test "a header is read, with its folded and encoded fields" {
  [envelope] = split(
    "From: =?utf-8?Q?J=C3=B6rg?= <j@example.org>\r\nSubject: a long\r\n subject\r\n"
      + "Date: Tue, 3 Mar 2026 09:14:02 +0100\t[thread overview]\r\n"
      + "Message-ID: <2@x> (raw)\r\nIn-Reply-To: <1@x>\r\n\r\n\tbody\r\n"
  ) else panic("there should be one email")
  expect envelope.sender == Person { name: "Jörg", address: "j@example.org" }
  expect envelope.stamp.map(stamp => stamp.label()) == "3 Mar 2026, 09:14"
  expect envelope.subject == "a long subject" and envelope.body == "\tbody\n"
  expect envelope.id == "2@x" and envelope.reply_to == "1@x"
}

test "one paste can hold several emails, with or without an mbox's lines" {
  expect bodies("a\n\n{from_ann}\nb\n{from_ann}\nc") == ["a\n", "b\n", "c\n"]
  separator = "From ann@example.org Tue Mar  3 09:14:02 2026\n"
  expect bodies("{separator}{from_ann}\na\n\n{separator}{from_ann}\nb") == ["a\n", "b\n"]
  expect bodies(" \n").is_empty()
}

test "a quoted header, or a patch's From line, doesn't start an email" {
  expect split("{from_ann}\nFrom: Bo <bo@example.org>\n\nFix it.").size == 1
  expect split("b\n\nFrom: Ann\nSent: 3 March 2026\nSubject: x\n\na").size == 1
  expect split("b\n\n---------- Forwarded message ---------\n{from_ann}\na").size == 1
}

test "a From and a Date start an email unless they're alone and above a quotation" {
  expect split("b\n\n{from_ann}\n> a").size == 1
  expect split("b\n\n{from_ann}>\n> a").size == 1
  expect split("b\n\n{from_ann}To: Bo\n\n> a").size == 2
  expect split("b\n\n{from_ann}\nBo wrote:\n> a").size == 2
  expect split("b\n\n{from_ann}\n>From here on").size == 2
  expect split("\n{from_ann}\n> a")[0].sender?.name == "Ann Lee"
}

test "a header inside a message takes up a number, so saved choices stay with the later emails" {
  paste = "{from_ann}\nb\n\n{from_ann}\n> a\n\n{from_ann}\nc"
  expect split(paste).map(envelope => envelope.number) == [0, 2]
  expect split("d\n\n{paste}").map(envelope => envelope.number) == [0, 1, 3]
}

test "an encoded body is decoded, and only its plain text is kept" {
  printable =
    "Content-Type: text/plain; charset=utf-8\nContent-Transfer-Encoding: quoted-printable\n"
  expect bodies("{from_ann}{printable}\n> caf=C3=A9 =\nau lait\n=09x =3D 1;")
    == ["> café au lait\n\tx = 1;\n"]

  parts =
    "--b\nContent-Type: text/plain\n\nplain\n--b\nContent-Type: text/html\n\n<p>rich</p>\n--b--\n"
  multipart = "{from_ann}Content-Type: multipart/alternative; boundary=b\n\n"
  expect bodies("{multipart}{parts}") == ["plain\n"]
  expect bodies("{multipart}just the text") == ["just the text\n"]
  expect bodies("{from_ann}Content-Type: text/html\n\n<p>rich</p>") == [""]
}

test "text that was decoded on its way here isn't decoded again" {
  part = "--b\nContent-Type: text/plain; charset=iso-8859-1\n\nCafé\n--b--\n"
  expect bodies("{from_ann}Content-Type: multipart/mixed; boundary=b\n\n{part}") == ["Café\n"]
}

test "flowed text loses the space that was put before an indent" {
  flowed = "Content-Type: text/plain; format=flowed\n"
  expect bodies("{from_ann}{flowed}\n-old\n  same\n+new") == ["-old\n same\n+new\n"]
}

test "a full header above text that's been decoded leaves the text as it was pasted" {
  body = "Boot with maxcpus=16 and mem=4G to see it.\n"
  encoding = each("quoted-printable", "base64")
  expect bodies("{from_ann}Content-Transfer-Encoding: {encoding}\n\n{body}") == [body]
}

test "a sentence that opens a paste with From isn't a header" {
  paste = "From: what I can tell, the lock is never taken.\n\nSo this is safe."
  expect turns_of([paste]) == ["Unattributed: {paste}"]
  expect turns_of(["From: Bo Chen\n\nSo this is safe."]) == ["Bo Chen: So this is safe."]
}

type WordCount = Int where 1 <= it <= 12

// What else shows that a From line is a header's.
type Sign = nothing | address | bare_address | folded_address | field_above | field_below

test "a From line is kept as speech just if it's long, and nothing shows that it's a header" (
  size: WordCount,
  sign: Sign,
  has_gap: Bool,
  has_more: Bool,
) {
  from = "From: {List.filled_by(size, at => "w{at}").join(" ")}"
  opening = match sign {
    :nothing => from
    :address => "{from} <ann@example.org>"
    :bare_address => "{from} ann@example.org"
    :folded_address => "{from}\n <ann@example.org>"
    :field_above => "Subject: x\n{from}"
    :field_below => "{from}\nTo: Bo"
  }

  first = "{opening}\n{if has_gap { "\n" } else { "" }}It is safe.\n"
  emails = split(if has_more { "{first}\n{from_ann}\nIt isn't." } else { first })
  is_speech = sign == :nothing and size > 5
  expect emails[0].body == if is_speech { first } else { "It is safe.\n" }
  expect (emails[0].sender is none) == is_speech
  expect emails.map(email => email.number) == if has_more { [0, 1] } else { [0] }
}
