// An email with no markers opens with an attribution, so its words may be those of either person.
import ../testing/emails { unmarked_reply }
import ../testing/helpers { quote, turns_of }

const both = "The call can't sleep.\n\nIt can."

test "the words stay the sender's, but in doubt" {
  expect turns_of([unmarked_reply]) == ["Bo Chen?: {both}"]
}

test "there's no doubt if a cut mark comes first" {
  cut = unmarked_reply.replace("The call can't sleep.", each("[...]", "\n<snip>", "[…]"))
  expect turns_of([cut]) == ["Bo Chen: It can."]
  expect turns_of([unmarked_reply.replace("The call can't sleep.", "...")])
    == ["Bo Chen: ...\n\nIt can."]
  expect turns_of(["{unmarked_reply}\n[...]"]) == ["Bo Chen?: {both}"]
}

test "there's no doubt if the email has markers, or its sender's words come first" {
  expect turns_of(["{unmarked_reply}\n\n> Odd."]).has("Bo Chen, replying to Ann Lee: {both}")
  expect turns_of([unmarked_reply.replace("\n\nOn", "\n\nHi.\n\nOn")])
    == ["Ann Lee?: {both}", "Bo Chen, replying to Ann Lee?: Hi."]
}

const bo_wrote = "On Mon, 2 Mar 2026 11:00:00 +0000, Bo Chen wrote:\n"

test "a quotation that has the first words as the sender's settles it" {
  from_cy = "From: Cy\n\n{bo_wrote}{quote(each(both, "The call can't sleep."))}"
  expect turns_of(each([unmarked_reply, from_cy], [from_cy, unmarked_reply])) == ["Bo Chen: {both}"]
}

test "no copy that leaves open whose the first words are makes them the sender's for sure" {
  other = each(
    "From: Cy\n\n{bo_wrote}> It can.",
    "From: Cy\n\n{bo_wrote}> Ann Lee wrote:\n> > The call can't sleep.\n>\n> It can.",
    "From: Cy\n\nSee.\n\n{bo_wrote}{both}",
    "From: Cy\n\n{quote(both)}",
    "From: Ann Lee\nDate: Mon, 2 Mar 2026 10:00:00 +0000\n\nThe call can't sleep.",
    unmarked_reply.replace("Subject", "To: Ann\nSubject"),
  )
  turns = turns_of([unmarked_reply, other]).map(turn => turn.replace(", replying to Ann Lee", ""))
  expect turns.filter(turn => turn.starts_with("Bo")) == ["Bo Chen?: {both}"]
}

test "a quotation that gives the first words to someone else doesn't settle it" {
  long = "The call can't sleep, since it's made with the lock held and interrupts off."
  pastes: List<Text> = [
    unmarked_reply.replace("The call can't sleep.", long),
    "From: Cy\n\nAnn Lee wrote:\n> {long}",
  ]
  expect turns_of(pastes) == ["Bo Chen?: {long}\n\nIt can."]
}
