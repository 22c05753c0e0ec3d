// A mail reader may show an email's full header above its source, or above its decoded text.
import codec
import ../testing/helpers { bodies, turns_of }

const lines: List<Text> = [
  "maxcpus=16", "It can.", "", "\tif (a)", "  indented", "a=3D", "Applied", "> quoted",
]

// No encoder would have written any of these.
const giveaways: List<Text> = [
  "mem=4G.", "\tn = 1;", "a == b", "addr=ffff8800", "café", "x=1", "size=80.", "=====",
]

table Encoding | label: Str {
  printable    | "quoted-printable"
  base64       | "base64"
}

fn Encoding.encode(self, text: Str) -> Text {
  if self == :base64 {
    return codec.base64(text).bytes.chunks(76).list().map(row => "{row.utf8_lossy()}\n").join("")
  }

  text.bytes
    .map(byte => match byte {
      '=' | '\t' | 0x80..=0xff => "={Int(byte).hex(2).upper_ascii()}"
      ' ' => " =\n"
      else => "{Char(byte)}"
    })
    .join("")
}

fn header(encoding: Encoding, is_flowed: Bool = false) -> Text {
  "Content-Type: text/plain; charset=UTF-8{if is_flowed { "; format=flowed" } else { "" }}\n"
    + "Content-Transfer-Encoding: {encoding.label}\n\n"
}

test "a pasted body is what was written, whether or not it's still encoded" (
  above: List<u8>,
  giveaway: u8,
  below: List<u8>,
  encoding: Encoding,
  is_encoded: Bool,
  has_parts: Bool,
) {
  [start, end] = [above, below].map(choices => {
    choices.map(choice => "{lines[choice % lines.size]}\n").join("")
  }) else panic("there are two lists")

  written = "Hi\n{start}{giveaways[giveaway % giveaways.size]}\n{end}Bye\n"
  part = header(encoding) + (if is_encoded { encoding.encode(written) } else { written })
  paste = if has_parts {
    "From: Ann\nContent-Type: multipart/mixed; boundary=b\n\n--b\n{part}\n--b--\n"
  } else {
    "From: Ann\n{part}"
  }

  expect bodies(paste) == [written]
}

test "a few words that have only base64's letters aren't base64" {
  body = each("Fine by me\n", "Applied\n", "LGTM\n")
  expect bodies("From: Ann\n{header(:base64)}{body}") == [body]
}

test "flowed text that's been decoded keeps its indents" {
  expect bodies("From: Ann\n{header(:printable, is_flowed: true)}  n = 1;") == ["  n = 1;\n"]
}

test "each email in a paste is judged by itself" {
  opening = "From: Ann\nSubject: boot\n{header(:printable)}"
  expect bodies("{opening}mem=4G\n\n{opening}mem=3D8G") == ["mem=4G\n", "mem=8G\n"]
}

test "an attribution, a body and a changelog are all read, whether or not they're still encoded" {
  paste = """
    From: Bo Chen <bo@example.org>
    Date: Mon, 2 Mar 2026 11:00:00 +0000
    Subject: Re: locking
    Content-Transfer-Encoding: quoted-printable

    On Mon, Mar 2, 2026 at 10:00 AM Ann B.
    Lee <ann@example.org> wrote:
    > The call can't sleep.

    It can. Boot with maxcpus=16 and mem=4G to see it.

    Signed-off-by: Bo Chen <bo@example.org>
    --
    v2: take the lock earlier
    """
  expect turns_of([paste.replace("=", each("=", "=3D"))]) == [
    "Ann B. Lee: The call can't sleep.",
    "Bo Chen, answering Ann B. Lee: It can. Boot with maxcpus=16 and mem=4G to see it.\n\n"
      + "Signed-off-by: Bo Chen <bo@example.org>\n\nv2: take the lock earlier",
  ]
}
