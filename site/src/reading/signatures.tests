import ./attributions
import ./markers

// Returns the lines that are still someone's speech.
fn kept(body: Str) -> Text {
  var lines = markers.read(body)
  patches.mark(edit lines)
  attributions.mark(edit lines)
  mark(edit lines, ["Ann"])
  lines.filter(line => line.is_speech()).map(line => copy line.text).join("|")
}

test "a signature ends where its speaker does" {
  expect kept("> a\n> -- \n> Ann Lee\n>\n> Example Corp\nb\n--\n2.44.0") == "a|b"
  expect kept("b\n-- \nBo\n\nOn 3 March 2026, Ann wrote:\n> a") == "b|a"
}

test "a long text under two dashes isn't a signature" {
  expect kept("--\na\nb\nc\nd\ne") == "--|a|b|c|d|e"
}

test "sign-offs and footers go" {
  expect kept("a\n\nThanks,\nBo Chen") == "a"
  expect kept("a\n\nBest regards,\n\n\tBo") == "a"
  expect kept("a\n\n-Ann") == "a"
  expect kept("a\n\nSent from my phone") == "a"
  expect kept("a\n__________\ndev mailing list\ndev@example.org") == "a"
}

test "words that only resemble a sign-off stay" {
  expect kept("Thanks,\nthat fixed it.") == "Thanks,|that fixed it."
  expect kept("Thanks!\n\nApplied.") == "Thanks!|Applied."
  expect kept("Agreed") == "Agreed"
  expect kept("Ann,\n\nplease look") == "Ann,|please look"
}

test "a mark that something was cut isn't speech" {
  expect kept("> a\n[...]\n> b\n<snip>\n> c\n...\n> d") == "a|b|c|d"
  expect kept("a\n...\nb") == "a|...|b"
}

test "a hunk that was trimmed still loses the signature under it, and keeps its dashes" {
  hunk = "> @@ -1,9 +1,9 @@\n> +a\n"
  expect kept("{hunk}> -- \n> 2.43.0") == "@@ -1,9 +1,9 @@|+a"
  expect kept("{hunk}> --\n> Ann Lee") == "@@ -1,9 +1,9 @@|+a"
  expect kept("{hunk}> [...]\n> --\n\nWhy?") == "@@ -1,9 +1,9 @@|+a|--|Why?"
  expect kept("> @@ -1,2 +1 @@\n>  a\n> --\n> 2.43.0") == "@@ -1,2 +1 @@| a"
  expect kept("{hunk}> --\n> \\ No newline") == "@@ -1,9 +1,9 @@|+a|--|\\ No newline"
  expect kept(">  Title\n> --\n> -old\n> +new") == " Title|--|-old|+new"
}

test "a sign-off under a whole hunk goes" {
  expect kept("@@ -1,2 +1,3 @@\n\n a\n+b\n\n-Ann") == "@@ -1,2 +1,3 @@| a|+b"
  expect kept("@@ -1 +1 @@\n-a\n+b\n-- \n-Bo") == "@@ -1 +1 @@|-a|+b"
}

test "a signature above a long patch goes, but the patch's description stays" {
  patch = "@@ -0,0 +1,20 @@{"\n+a".repeat(20)}"
  shown = patch.replace("\n", "|")
  expect kept("-- \nBo\n\nExample Corp\n\n{patch}") == shown
  expect kept("-- \nBo\n\nfoo: check\n\nIt can fail.\n{patch}") == "foo: check|It can fail.|{shown}"
  expect kept("--\nHere it is:\n{patch}") == "Here it is:|{shown}"
  expect kept("--- Bo ---\n-- \n--- Bo ---") == "--- Bo ---"
}

test "a verdict under a thank-you isn't a name" {
  expect kept("Thanks!\n\nApplied") == "Thanks!|Applied"
}

test "no review's verdict is taken for a name, under any farewell" {
  verdict = each(
    "Applied",
    "Queued",
    "Merged",
    "LGTM",
    "NAK",
    "Ack",
    "Agreed",
    "Will do",
    "Looks Good",
    "Done",
    "No",
  )
  farewell = farewells[each(0..farewells.size)]
  expect kept("a\n\n{farewell},\n{each("", "\n")}{verdict}") == "a|{farewell},|{verdict}"
}

test "a changelog under two dashes isn't a signature" {
  expect kept("Signed-off-by: Bo\n--\nv2: take the lock earlier")
    == "Signed-off-by: Bo|v2: take the lock earlier"
}

table Opening | text: Str              | is_changelog: Bool {
  version     | "v2: lock earlier"     | true
  capital     | "V10"                  | true
  range       | "v1->v2:"              | true
  bracketed   | "[v3] lock earlier"    | true
  indented    | "  v2.1 locks earlier" | true
  changes     | "Changes since v1:"    | true
  changelog   | "Changelog:"           | true
  mixed_case  | "ChangeLog"            | true
  lower_case  | "changes in v2"        | true
  git_version | "2.43.0"               | false
  name        | "Vera Chang"           | false
  subsystem   | "v4l2 maintainer"      | false
  company     | "Changesets Ltd"       | false
}

type Entries = Int where 0 <= it <= 3

test "what's under two dashes is kept whole if it opens as a changelog, and else is a signature" (
  opening: Opening,
  entries: Entries,
  is_quoted: Bool,
  has_gap: Bool,
  has_patch: Bool,
) {
  // Git signs with one line, and what follows that isn't always part of it.
  more = if opening == :git_version { 0 } else { entries }
  text: List<Text> = [opening.text] + List.filled_by(more, at => "- entry {at} of v2")
  patch: List<Text> = if has_patch { ["@@ -1 +1 @@", "-a", "+b"] } else { [] }
  dashes: List<Text> = ["a", each("--", "-- ")] + (if has_gap { [""] } else { [] })
  marker = if is_quoted { "> " } else { "" }
  body = (dashes + text + patch).map(line => "{marker}{line}\n").join("")
  said = kept(body).split('|').list().map(line => "{line}").filter(line => not is_dashes(line))
  expect said == ["a"] + (if opening.is_changelog { text } else { [] }) + patch
}

test "a signature below a changelog still goes" {
  expect kept("a\n--\nv2: lock earlier\n-- \nBo Chen") == "a|v2: lock earlier"
}
