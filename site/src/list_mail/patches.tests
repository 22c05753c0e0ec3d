// Patches stand next to signatures, and have lines that look like them.
import ../testing/emails { patch_below_signature }
import ../testing/helpers { Layers, code_of, quote, thread_of, turns_of }

test "a patch below a signature is kept, and the signature and git's version go" {
  expect turns_of([patch_below_signature])
    == ["Bo Chen: Try this.\n\n@@ -1,1 +1,2 @@\n     int a;\n+    check(p);"]
}

test "a hunk that removes a dash is kept whole" {
  paste = """
    From: Bo Chen

    Ann Lee wrote:
    > @@ -1,3 +1,2 @@
    >  Title
    > --
    > -old text
    > +new text

    Why?
    """
  expect turns_of([paste]) == [
    "Ann Lee: @@ -1,3 +1,2 @@\n Title\n--\n-old text\n+new text",
    "Bo Chen, answering Ann Lee: Why?",
  ]
}

// A file may hold anything that a signature, a sign-off, a footer or an attribution does.
const contents: List<Text> = [
  "-", "- ", "--", "", "Bo", "Thanks,", "...", "[snip]", "Sent from my phone", "From: Ann",
  "Date: today", "Ann wrote:", "2.43.0", "old  text ", "\tint a;",
]

table Change | sign: Str {
  kept       | " "
  removed    | "-"
  added      | "+"
}

table Preamble | text: Str {
  bare         | ""
  plain        | "--- a/f\n+++ b/f\n"
  git          | "diff --git a/f b/f\nold mode 100644\nnew mode 100755\n--- a/f\n+++ b/f\n"
  quilt        | "Index: f\n==========\n--- a/f\n+++ b/f\n"
}

table Signature | text: Str {
  unsigned      | ""
  dashes        | "-- \nBo Chen\nExample Corp\n\n"
  touching      | "-- \nBo Chen\n"
  bare_dashes   | "--\nBo Chen\n\n"
  version       | "-- \n2.43.0\n\n"
}

type Hunk = List<(Change, u8)> where 1 <= it.size <= 12
type Hunks = List<Hunk> where 1 <= it.size <= 3

fn write_hunk(line: Int, hunk: Hunk) -> Text {
  before = hunk.count(((change, _)) => change != :added)
  after = hunk.count(((change, _)) => change != :removed)
  lines = hunk.map(((change, choice)) => "{change.sign}{contents[choice % contents.size]}\n")
  "@@ -{line},{before} +{line},{after} @@\n{lines.join("")}"
}

test "every line of a patch is shown exactly, as its sender's code, and no signature is" (
  above: Signature,
  preamble: Preamble,
  hunks: Hunks,
  below: Signature,
  layers: Layers,
  interrupted_at: u8,
) {
  patch = preamble.text + List.filled_by(hunks.size, i => write_hunk(1 + 20 * i, hunks[i])).join("")
  var body = "Try this.\n\n{above.text}{patch}{below.text}"
  for layer in 0..layers {
    var lines = quote(body).lines().map(line => "{line}\n")

    // The first to reply breaks into a hunk. Another follows, so neither half repeats the other.
    if layer == 0 and hunks.size > 1 {
      first = 2 + "{above.text}{preamble.text}".lines().size
      lines.insert(first + 1 + interrupted_at % hunks[0].size, "\nWhy?\n\n")
    }

    body = "{if layer == 0 { "Bo" } else { "Cy" }} wrote:\n{lines.join("")}"
  }

  untangled = thread_of(["From: {if layers == 0 { "Bo" } else { "Di" }}\n\n{body}"])
  shown = untangled.passages
    .filter(passage => untangled.messages[passage.message].evidence.names() == ["Bo"])
    .flat_map(passage => passage.words.map(word => (copy word.text, word.is_code)))
  written = patch.lines().filter(line => not line.is_blank()).map(line => ("{line}", true))
  expect shown[..2] == [("Try", false), ("this.", false)] and shown[2..] == written
}

test "a patch isn't taken for the rest of a header above it" {
  patch = "@@ -1,2 +1,2 @@\n-Cc: Bo\n+Cc: Cy\n To: Di"
  expect code_of(["Try this.\n\nFrom: Ann Lee\n{patch}"]).join("\n") == patch
}

test "a patch's last line isn't taken for the banner of a header below it" {
  patch = "@@ -1,2 +1 @@\n Title\n{each("------Original Message-----", " ____________________")}"
  expect code_of(["{patch}\n\nFrom: Ann Lee\nSent: today\n\nHello."]).join("\n") == patch
}

test "a line of a patch stays code when another copy shows that it was wrapped" {
  (start, rest) = ("The hunk that goes wrong on the old boards is the one at", "@@ -1,2  +1,2 @@")
  expect code_of(["From: Ann\n\n{start} {rest}", "From: Bo\n\n> {start}\n{rest}"]) == [rest]
}
