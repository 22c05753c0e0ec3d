// A writer who has quoted two people may go back to the first without saying so.
import ./helpers { quote, read_emails, turns_of }
import ./speakers
import ./thread

pub const from_ann = """
  From: Ann Lee <ann@example.org>
  Date: Mon, 2 Mar 2026 09:00:00 +0000

  The reader takes no lock.

  The error path leaks.
  """

const by_bo = """
  Ann Lee wrote:
  > The reader takes no lock.

  That was settled.

  Cy Diaz wrote:
  > Readers need none.

  So no.

  > The error path leaks.

  Yes.
  """

const bo = "From: Bo Chen <bo@example.org>\nDate: Mon, 2 Mar 2026 11:00:00 +0000\n\n"
pub const from_bo = bo + by_bo

// Gives each passage with its speaker, and with the last word of any passage that it answers.
fn passages_of(texts: List<Text>) -> List<Text> {
  untangled = thread.untangle(read_emails(texts))
  untangled.passages
    .map(passage => {
      name = speakers.decide(untangled.messages[passage.message].evidence, none).label()
      under = if passage.link is :answers(target) {
        " (to {untangled.passages[target].words.last()?.text else ""})"
      } else {
        ""
      }

      "{name}: {passage.words.map(word => copy word.text).join(" ")}{under}"
    })
    .sorted()
}

const by_ann: List<Text> = ["Ann Lee: The error path leaks.", "Ann Lee: The reader takes no lock."]

const answers: List<Text> = [
  "Bo Chen: So no. (to none.)",
  "Bo Chen: That was settled. (to lock.)",
  "Bo Chen: Yes. (to leaks.)",
]

test "a later quotation with no attribution keeps the second name, in doubt" {
  expect passages_of([from_bo])
    == by_ann[1..].list()
      + answers
      + ["Cy Diaz: Readers need none.", "Cy Diaz?: The error path leaks."]
}

test "the first person's own email shows that it's hers, and it appears once" {
  expect passages_of(each([from_bo, from_ann], [from_ann, from_bo]))
    == by_ann + answers + ["Cy Diaz: Readers need none."]
}
