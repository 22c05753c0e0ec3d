// People paste a patch into a message together with the header that git wrote for it.
import ../reading/envelope
import ../testing/emails { git_line, git_patch_body, git_patch_reply }
import ../testing/helpers { Layers, quote, read_emails, turns_of }

const original = "From: Bo Chen\n\n{git_patch_body}"

test "git's header stays where it stands in a message, quoted or not" {
  pastes: List<Text> =
    each([git_patch_reply], [git_patch_reply, original], [original, git_patch_reply])
  expect read_emails(pastes).size == pastes.size
  expect turns_of(pastes)
    == ["Bo Chen: {git_patch_body}", "Cy Roy, answering Bo Chen: Yes it does."]
}

table Fields | text: Str {
  usual      | "From: Ann Lee <ann@example.org>\nDate: Mon, 2 Mar 2026 11:55:00 +0000\nSubject: [PATCH] foo"
  folded     | "From: Ann Lee\nDate: 2 Mar 2026 11:55 +0000\nSubject: [PATCH] foo: check\n for NULL"
  threaded   | "Message-Id: <1@x>\nFrom: Ann Lee\nSubject: [PATCH] foo\nTo: Bo Chen\nMIME-Version: 1.0"
  untitled   | "From: Ann Lee\nDate: 2 Mar 2026 11:55 +0000"
}

// What's directly above a patch.
type Lead = nothing | words | words_and_gap | signature

// An mbox file puts a ">" before a line that begins with "From ".
data Patch { lead: Lead, fields: Fields, is_escaped: Bool }
type Patches = List<Patch> where 1 <= it.size <= 3

fn Patch.text(self, number: Int) -> Text {
  "{git_line}\n{@fields.text}\n\nMend bug {number}.\n\n@@ -{number} +{number} @@\n-a\n+b\n"
}

test "whatever patches a message holds, all its lines are its writer's and in order" (
  patches: Patches,
  layers: Layers,
) {
  var body = "", written = ""
  for number, patch in patches {
    words = if patch.lead == :nothing { "" } else { "Here is number {number}.\n" }
    gap = match patch.lead {
      :nothing | :words => ""
      :words_and_gap => "\n"
      :signature => "\n-- \nBo\n\n"
    }

    body.add("{words}{gap}{if patch.is_escaped { ">" } else { "" }}{patch.text(number)}\n")
    written.add("{words}{patch.text(number)}")
  }

  for layer in 0..layers {
    body = "{if layer == 0 { "Bo" } else { "Cy" }} wrote:\n{quote(body)}"
  }

  paste = "From: {if layers == 0 { "Bo" } else { "Di" }}\n\n{body}"
  expect read_emails([paste]).size == 1
  expect turns_of([paste]).map(turn => turn.replace("\n\n", "\n"))
    == ["Bo: {written.replace("\n\n", "\n").trim_end()}"]
}

test "a series has an email for each patch, unless it's pasted and one lacks the first's Message-ID" (
  patches: Patches,
) {
  series = List.filled_by(patches.size, at => "{patches[at].text(at)}-- \n2.43.0\n\n").join("")
  expect envelope.split(series, is_file: true).map(email => email.sender?.name else "")
    == patches.map(_ => "Ann Lee")

  starts = patches.filter(patch => patch.fields == :threaded or patches[0].fields != :threaded)
  expect read_emails([series]).map(email => email.envelope.sender?.name else "")
    == starts.map(_ => "Ann Lee")
}

test "git's header is read where the quoting is bare, or a reviewer breaks into it" {
  expect turns_of(["Bo wrote:\n>Try:\n>{git_line}\n>From: Ann\n>Subject: foo"])
    == ["Bo: Try:\n{git_line}\nFrom: Ann\nSubject: foo"]
  expect turns_of([
    "From: Cy\n\nBo wrote:\n> {git_line}\n\nWhich tree?\n\n> From: Ann\n> Date: today\n>\n> Mend\n> it.",
  ])
    == [
      "Bo: {git_line}",
      "Cy, answering Bo: Which tree?",
      "Bo: From: Ann\nDate: today\n\nMend\nit.",
    ]
}

test "an mbox is still split at its own separators" {
  separator = "From mboxrd@z Thu Jan  1 00:00:00 1970\n"
  emails = read_emails(["{separator}{original}\n\n{separator}Date: today\n{git_patch_reply}"])
  expect emails.map(email => email.envelope.sender?.name else "") == ["Bo Chen", "Cy Roy"]
}

test "an attached patch is part of its message" {
  patch = git_patch_body.trim_prefix("Does this help?\n\n")
  (kind, disposition) = (each("text/x-diff", "text/plain"), each("attachment", "inline"))
  attached = "Content-Type: {kind}\nContent-Disposition: {disposition}; filename=a.patch"
  paste = "From: Bo Chen\nContent-Type: multipart/mixed; boundary=b\n\n"
    + "--b\nContent-Type: text/plain\n\nDoes this help?\n\n--b\n{attached}\n\n{each("", ">")}{patch}\n--b--\n"
  expect turns_of([paste]) == ["Bo Chen: {git_patch_body}"]
}
