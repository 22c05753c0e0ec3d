// A writer who has quoted two people may go back to the first without saying so.
import ../testing/emails { bo_header, rivals_original, rivals_reply }
import ../testing/helpers { Layers, names_over, quote, speakers_of, text_of, thread_of, turns_of }

// Gives each passage with its speaker, and with the last word of any passage that it answers.
fn passages_of(texts: List<Text>) -> List<Text> {
  untangled = thread_of(texts)
  names = speakers_of(untangled)
  untangled.passages
    .map(passage => {
      name = names[passage.message].label()
      under = if passage.link is :answers(target) {
        " (to {untangled.passages[target].words.last()?.text else ""})"
      } else {
        ""
      }

      "{name}: {text_of(passage)}{under}"
    })
    .sorted()
}

const by_ann: List<Text> = ["Ann Lee: The error path leaks.", "Ann Lee: The reader takes no lock."]

const answers: List<Text> = [
  "Bo Chen: So no. (to none.)",
  "Bo Chen: That was settled. (to lock.)",
  "Bo Chen: Yes. (to leaks.)",
]

test "a later quotation with no attribution keeps the second name, in doubt" {
  expect passages_of([rivals_reply])
    == by_ann[1..].list()
      + answers
      + ["Cy Diaz: Readers need none.", "Cy Diaz?: The error path leaks."]
}

test "the first person's own email shows that it's hers, and it appears once" {
  expect passages_of(each([rivals_reply, rivals_original], [rivals_original, rivals_reply]))
    == by_ann + answers + ["Cy Diaz: Readers need none."]
}

table Person | full_name: Str {
  ann        | "Ann Lee"
  cy         | "Cy Diaz"
}

// What else has been pasted of a person's words.
type Copy = nothing | own_email | quoted_by_another

type Length = Int where 1 <= it <= 20
data Later { writer: Person, length: Length, is_in_quoted_copy: Bool }
type Laters = List<Later> where 1 <= it.size <= 4

// No two of the words are alike.
fn sentence(name: Str, length: Int) -> Text {
  "{List.filled_by(length, at => "{name}w{at}").join(" ")}."
}

test "each later quotation is shown once, as its writer's if a copy shows that and else in doubt" (
  laters: Laters,
  first_length: Length,
  copies: (Copy, Copy),
  layers: Layers,
  has_original: Bool,
  is_reversed: Bool,
) {
  var body = "", written = List<List<Text>>(), quoted = List.filled(2, List<Text>())
  var expected = List<Text>()
  for person in Person.all {
    words = sentence(person.name, first_length)
    body.add("{person.full_name} wrote:\n> {words}\n\nTo {person.name}.\n\n")
    written.push([words])
    expected.push("{person.full_name}: {words}")
    expected.push("Bo Chen: To {person.name}. (to {person.name}w{first_length - 1}.)")
  }

  for at, later in laters {
    words = sentence("q{at}", later.length)
    body.add("> {words}\n\nTo q{at}.\n\n")
    written[Int(later.writer)].push(words)
    if later.is_in_quoted_copy { quoted[Int(later.writer)].push(words) }
    is_shown = match if later.writer == :ann { copies.0 } else { copies.1 } {
      :nothing => false
      :own_email => true
      :quoted_by_another => later.is_in_quoted_copy
    }

    // Words that Cy's own email doesn't have are set apart, as any are.
    doubtful = if copies.1 == :own_email { "Unattributed" } else { "Cy Diaz?" }
    expected.push("{if is_shown { later.writer.full_name } else { doubtful }}: {words}")
    expected.push("Bo Chen: To q{at}. (to q{at}w{later.length - 1}.)")
  }

  var relayed = "Bo Chen wrote:\n{quote(body)}"
  if layers == 2 { relayed = "Di wrote:\n{quote(relayed)}" }
  var pastes = List<Text>()
  if layers > 0 { pastes.push("From: Ed\n\n{relayed}") }
  if layers == 0 or has_original { pastes.push("{bo_header}\n{body}") }
  for at, kind in [copies.0, copies.1] {
    name = Person.all[at].full_name
    if kind == :own_email { pastes.push("From: {name}\n\n{written[at].join("\n\n")}") }
    if kind == :quoted_by_another and not quoted[at].is_empty() {
      pastes.push("From: Flo{at}\n\n{name} wrote:\n{quote(quoted[at].join("\n\n"))}")
    }
  }

  if is_reversed { pastes.reverse() }
  expect passages_of(pastes) == expected.sorted()
}

test "the doubt needs a quotation of someone else above, and an answer to the second" {
  lead =
    each("Cy wrote:\n> c0\nb", "I get this:\n> a0\nb", "The manual says:\n> a0\nb", "Ann wrote:")
  expect names_over("c2", [bo_header + "\n{lead}\nCy wrote:\n> c1\nb\n> c2"]) == ["Cy"]
  expect names_over("c1", [
    bo_header + "\nAnn wrote:\n> a0\nb\nOn 3 March 2026, Cy wrote:\nHi.\n> c1",
  ]) == ["Cy"]
  first = each("Ann wrote:\n> a0", "> a0", "Ann wrote:\n> a0\nCy wrote:\n> c0")
  expect names_over("c2", [bo_header + "\n{first}\nCy wrote:\n> c1\nb\n> c2"]) == ["Cy?"]
}

test "what's deeper in a later quotation is in doubt too, unless it has its own attribution" {
  paste = bo_header
    + "\nAnn wrote:\n> a0\nCy wrote:\n> Di wrote:\n> > d1\nb\n> > d2\nb\n> Ed wrote:\n> > e1"
  expect ["d1", "d2", "e1"].flat_map(word => names_over(word, [paste])) == ["Di", "Di?", "Ed"]
}

const leaks = "The error path leaks."

test "any of three people may have written it" {
  third = rivals_reply.replace("Cy Diaz wrote:", "Di wrote:\n> Hm.\n\nCy Diaz wrote:")
  expect names_over(leaks, [third, rivals_original]) == ["Ann Lee"]
}

test "it's settled under a colon, by an email with no header, or by another of hers" {
  expect names_over(leaks, [rivals_reply.replace("So no.", "And this:"), rivals_original])
    == ["Ann Lee"]
  expect names_over(leaks, [rivals_reply, rivals_original.cut_text("\n\n").1 else ""])
    == ["Ann Lee"]
  expect names_over(leaks, [rivals_reply.replace("Ann Lee wrote:\n", ""), rivals_original])
    == ["Ann Lee"]
  pastes: List<Text> = [
    rivals_reply.replace("Ann Lee wrote", "On 2 Mar 2026 09:00 +0000, Ann Lee wrote"),
    rivals_original.replace(leaks, ""),
    each(
      "From: Ann Lee\nDate: 1 Mar 2026 08:15 +0000\n\n{leaks}",
      "From: Di\n\nOn 1 Mar 2026 08:15 +0000, Ann Lee wrote:\n> {leaks}",
    ),
  ]
  expect names_over(leaks, pastes) == ["Ann Lee"] and names_over("no lock", pastes) == ["Ann Lee"]
}

test "a quotation that she repeats is the first one again" {
  again = rivals_reply.replace(leaks, "The reader takes no lock.")
  expect names_over("no lock", [again]) == ["Ann Lee"]
}

test "each paragraph is settled by itself" {
  paste = rivals_reply.replace(leaks, "{leaks}\n\n> Writers need two.\n>\n> Nobody knows why.")
  from_cy = "From: Di\n\nCy Diaz wrote:\n> Writers need two."
  expect [leaks, "Writers", "Nobody"].flat_map(words => names_over(words, [
    paste,
    rivals_original,
    from_cy,
  ])) == ["Ann Lee", "Cy Diaz", "Cy Diaz?"]
}

test "words that both wrote go with the rest of the quotation, or else to the second" {
  from_cy = "From: Cy Diaz\n\nReaders need none.\n\nIt's fine."
  both = "{rivals_original}\n\nIt's fine."
  alone = turns_of([rivals_reply.replace(leaks, "It's fine."), both, from_cy])
  expect alone.any(turn => turn.ends_with("Cy Diaz: Yes."))
  longer = turns_of([rivals_reply.replace(leaks, "{leaks}\n>\n> It's fine."), both, from_cy])
  expect longer.any(turn => turn.ends_with("Ann Lee: Yes."))
}

test "someone who quotes her email and cuts her answer doesn't settle it" {
  long = "The error path leaks a page at every probe."
  relayed = "From: Di\n\nBo Chen wrote:\n> Cy Diaz wrote:\n> > {long}"
  expect names_over(long, [rivals_reply.replace(leaks, long), relayed]) == ["Cy Diaz?"]
}

test "a phrase in common or a third person's words settle nothing" {
  expect names_over(leaks, [rivals_reply, rivals_original.replace("leaks.", "is fine.")])
    == ["Cy Diaz?"]
  expect names_over(leaks, [rivals_reply, "From: Di\n\n{leaks}"]) == ["Cy Diaz?", "Di"]
  expect names_over("No", [rivals_reply.replace(leaks, "No"), "{rivals_original} No more."])
    == ["Ann Lee", "Cy Diaz?"]
}

test "the stages show a settled line as its writer's" {
  untangled = thread_of([rivals_reply, rivals_original])
  expect untangled.traces[0][10].voices == untangled.traces[0][1].voices
}
