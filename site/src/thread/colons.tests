// What's quoted under a line such as "I get this on boot:" may not be the answered person's.
import ../testing/emails { ann_wrote, boot_log, colon_body, colon_reply }
import ../testing/helpers { names_over, quote, turns_of }

test "a quotation under a colon keeps its name and its place, but is in doubt" {
  expect turns_of(["{colon_reply}\n\n> Shall I fix it?"]) == [
    "Ann Lee: The call can't sleep.",
    "Bo Chen, answering Ann Lee: I get this on boot:",
    "Ann Lee?: {boot_log}",
    "Bo Chen, answering Ann Lee?: So it can.",
    "Ann Lee: Shall I fix it?",
  ]
}

test "the doubt lasts until the writer's next words, whoever else breaks in" {
  paste = "From: Cy\n\nBo wrote:\n> Ann wrote:\n> > a1\n> See:\n> > [...]\n> > a2\nc\n> > a3\n"
    + "> [...]\n> > a4\n> b\n> > a5"
  expect ["a1", "a2", "a3", "a4", "a5"].flat_map(word => names_over(word, [paste]))
    == ["Ann", "Ann?", "Ann?", "Ann?", "Ann"]
}

test "an attribution under the colon, or inside the quotation, is believed" {
  expect names_over("a1", ["From: Bo\n\nSee below:\n\nAnn wrote:\n> a1"]) == ["Ann"]
  paste = "From: Bo\n\nAnn wrote:\n> a1\nSee:\n> Di wrote:\n> > d1\n> a2\nEd wrote:\n> e1"
  expect ["d1", "a2", "e1"].flat_map(word => names_over(word, [paste])) == ["Di", "Ann?", "Ed"]
}

test "a colon that isn't directly above the quotation, or is quoted itself, changes nothing" {
  between = each("See:\nthat is all.", "See:\n[...]", "> a2:", "The time is 10:30")
  expect names_over("a3", ["From: Bo\n\nAnn wrote:\n> a1\nb\n{between}\n> a3"]) == ["Ann"]
}

test "a citation still names nobody" {
  expect turns_of([colon_reply.replace("I get this on boot:", "The log says:")])[2]
    == "Unattributed, cited by Bo Chen: {boot_log}"
}

const original = "From: Ann Lee\nDate: Mon, 2 Mar 2026 10:00:00 +0000\n\nThe call can't sleep.\n\n"

test "there's no doubt if another copy shows that the words are the named person's" {
  other = each(
    "{original}{boot_log}",
    "{original}    {boot_log}",
    "From: Cy\n\n{ann_wrote}\n> {boot_log}\nOdd.",
  )
  expect names_over(boot_log, each([colon_reply, other], [other, colon_reply])) == ["Ann Lee"]
  expect names_over(boot_log, [
    "{colon_reply}\n\n{ann_wrote}\n> The call can't sleep.\n>\n> {boot_log}",
  ]) == ["Ann Lee"]
}

test "there's no doubt if another copy shows that the words are someone else's" {
  other = each(
    "From: Di\n\nIt fails.\n\n{boot_log}",
    "From: Cy\n\nDi wrote:\n> It fails.\n>\n> {boot_log}",
  )
  pastes: List<Text> = each([colon_reply, other], [other, colon_reply])
  expect names_over(boot_log, pastes) == ["Di"] and names_over("can't sleep", pastes) == ["Ann Lee"]
  expect turns_of(pastes).any(turn => turn.starts_with("Bo") and turn.ends_with("Di: So it can."))
}

test "a copy settles just the words that it has" {
  pastes: List<Text> = [
    colon_reply.replace(boot_log, "{boot_log}\n>\n> I have tested it on four boards."),
    "From: Cy\n\n{ann_wrote}\n> I have tested it on four boards.\nGood.",
  ]
  expect names_over(boot_log, pastes) == ["Ann Lee?"]
    and names_over("boards", pastes) == ["Ann Lee"]
}

test "a copy that only passes the quotation on doesn't settle it" {
  other = each(
    "From: Cy\n\nBo Chen wrote:\n{quote(colon_body)}",
    "From: Cy\n\nBo Chen wrote:\n{quote(colon_body.replace("I get this on boot:", ""))}",
    "From: Cy\n\n> {boot_log}\nOdd.",
  )
  expect names_over(boot_log, each([colon_reply, other], [other, colon_reply])) == ["Ann Lee?"]
}

test "a writer who quotes her log again doesn't settle it" {
  expect names_over(boot_log, [
    "{colon_reply.replace(boot_log, "{boot_log} at boot")}\n\n> {boot_log} at boot\n\nSee?",
  ]) == ["Ann Lee?"]
}

test "words that the named person's own email doesn't have are still set apart" {
  expect names_over(boot_log, [original, colon_reply]) == ["Unattributed"]
}

// Each of Bo's remarks is followed by more of the quotation.
type Remarks = List<Bool> where it.size <= 6

test "colons change which names are in doubt, and nothing else about the conversation" (
  has_colon: Remarks,
  is_requoted: Bool,
) {
  var body = "Ann wrote:\n> Start.\n"
  for at, is_colon in has_colon {
    body.add("Remark{at}{if is_colon { ":" } else { "!" }}\n> Point{at}.\n")
  }

  paste = if is_requoted {
    "From: Cy\n\nBo wrote:\n{quote(body)}\nEnd."
  } else {
    "From: Bo\n\n{body}"
  }

  for at, is_colon in has_colon {
    expect names_over("Point{at}", [paste]) == [if is_colon { "Ann?" } else { "Ann" }]
  }

  var plain = copy paste
  for at in 0..has_colon.size { plain = plain.replace("Remark{at}:", "Remark{at}!") }
  expect turns_of([paste]).map(turn => "{turn.replace("?", "").trim_suffix(":").trim_suffix("!")}")
    == turns_of([plain]).map(turn => "{turn.trim_suffix("!")}")
}
