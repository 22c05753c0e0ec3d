// An attribution is set aside, so it mustn't take anyone's words with it.
import ../testing/helpers { quote, turns_of }

const ann_wrote = "On Tue, 3 Mar 2026 10:00:00 +0000, Ann Lee wrote:"

test "a tag directly above an attribution is kept, and doesn't take the quotation" {
  tag = "Reviewed-by: Bo Chen <bo@example.org>"
  expect turns_of(["From: Bo Chen <bo@example.org>\n\n{tag}\n{ann_wrote}\n> It leaks."])
    == ["Ann Lee: It leaks.", "Bo Chen, replying to Ann Lee: {tag}"]
}

test "a sentence that mentions an address isn't an attribution" {
  sentence = "Ann <ann@example.org> is wrong about this, since the driver writes:"
  expect turns_of(["From: Bo\n\nHi.\n\n{sentence}\n\n\tfoo(1);"])
    == ["Bo: Hi.\n\n{sentence}\n\n\tfoo(1);"]
}

// Each of these begins or ends as part of an attribution does.
const lookalikes: List<Text> = [
  "Acked-by: Bo Chen <bo@example.org>",
  "Bo Chen <bo@example.org>",
  "#include <linux/clk.h>",
  "See <https://example.org/1>",
  "On 6.12.30 it still crashes for me",
  "On 4096 CPUs too!",
  "At 10:30 on 3 March it hung, but why?",
  "At 10:30 on 3 March we chose plan B.",
  "At 10:30 A.M.",
  "At 10:30 UTC.",
  "I asked cy@example.org and she wrote:",
  "I asked cy@example.org what she wrote on Monday:",
  "Cy <cy@example.org> saw 6.12 fail, and so the driver now writes:",
]

const attributions: List<Text> = [
  ann_wrote,
  "On Tue, Mar 3, 2026 at 9:14 AM Ann Lee <ann@example.org> wrote:",
  "On 3/3/26 09:14, Ann Lee wrote:",
  "Le mar. 3 mars 2026 à 09:14, Ann Lee <ann@example.org> a écrit :",
  "Ann Lee <ann@example.org> writes:",
  "Ann Lee <ann@example.org> on Tue, 2026/03/03 09:14 wrote:",
  "Ann Lee <ann@example.org> 于2026年3月3日周二 09:14写道：",
  "Ann Lee wrote:",
]

test "whatever line is above an attribution, it stays its writer's, and so does the quotation" {
  (above, attribution) =
    (lookalikes[each(0..lookalikes.size)], attributions[each(0..attributions.size)])
  body = "Hi.\n\n{above}\n{attribution}\n> It leaks."
  paste = each("From: Bo\n\n{body}", "From: Cy\n\nBo wrote:\n{quote(body)}")
  expect turns_of([paste]) == ["Ann Lee: It leaks.", "Bo, replying to Ann Lee: Hi.\n\n{above}"]
}

test "an attribution that's wrapped anywhere after its date is still read whole" {
  words = attributions[each(0..5)].words().list().map(word => "{word}")
  date_end = (words.find_last_where(word => word.bytes.any(byte => byte.is_digit())) else 2) + 1
  for at in date_end..words.size {
    wrapped = "{words[..at].join(" ")}\n{words[at..].join(" ")}"
    expect turns_of(["From: Bo\n\n{wrapped}\n> It leaks."]) == ["Ann Lee: It leaks."]
  }
}

test "an attribution that's wrapped after an initial is read whole" {
  wrapped = "On Mon, Mar 2, 2026 at 10:00 AM Ann B.\nLee <ann@example.org> wrote:"
  expect turns_of(["From: Bo\n\n{wrapped}\n> The call can't sleep.\n\nIt can."])
    == ["Ann B. Lee: The call can't sleep.", "Bo, answering Ann B. Lee: It can."]
}

const initialed: List<Text> = [
  "Ann B. Lee", "A. Lee", "Ann B.", "A. B. C. Lee", "A.B. Lee", "J.-P. Roy", "Ann É. Lee",
]

// What a mail program puts before a name, and after it.
const forms: List<(Text, Text)> = [
  ("On Tue, 3 Mar 2026 10:00:00 +0000,", "wrote:"),
  ("On Tue, Mar 3, 2026 at 9:14 AM", "<ann@example.org> wrote:"),
  ("On 3/3/26 9:14 am,", "wrote:"),
  ("El mar, 3 mar 2026 a las 9:14,", "(<ann@example.org>) escribió:"),
  ("Am 03.03.26 um 09:14 Uhr schrieb", "<ann@example.org>:"),
]

test "whatever initials a name has, wrapping its attribution after any of its words changes nothing" {
  name = initialed[each(0..initialed.size)]
  (before, after) = forms[each(0..forms.size)]
  words = name.words().list().map(word => "{word}")
  at = each(1..=words.size)
  start = "{before} {words[..at].join(" ")}"
  rest = (words[at..].list() + [after]).join(" ")
  whole = turns_of(["From: Cy\n\nBo wrote:\n> {start} {rest}\n> > It leaks.\n>\n> Yes."])
  expect whole.size == 2 and whole[0].starts_with(name)
  expect turns_of([
    "From: Cy\n\nBo wrote:\n> {start}\n{each("> ", "")}{rest}\n> > It leaks.\n>\n> Yes.",
  ]) == whole
}

test "an attribution that's wrapped after its address is still read whole" {
  rest = each(
    "<mailto:ann@example.org> wrote:",
    "on Tue, 2026/03/03 09:14 wrote:",
    "于2026年3月3日 09:14写道：",
  )
  expect turns_of(["From: Bo\n\nAnn Lee <ann@example.org>\n{rest}\n> It leaks."])
    == ["Ann Lee: It leaks."]
}

const outlook_header = "-----Original Message-----\nFrom: Ann\nSent: 3 March 2026 09:14\n"

test "an Outlook header in one quotation doesn't take the name off the next" {
  from_bo = "Hi.\n{outlook_header}\nIt leaks."
  turns = turns_of(["From: Cy\n\nBo wrote:\n{quote(from_bo)}\nHm.\n\nDi wrote:\n> It does not."])
  expect turns.has("Di: It does not.")
}

type Style = sentence | byline | outlook
type Styles = List<Style> where it.size <= 4

test "however each of an email's quotations is introduced, it's read as it would be alone" (
  styles: Styles,
) {
  names: List<Text> = ["Ann", "Bo", "Cy", "Di"]
  var body = "", expected = List<Text>()
  for at, style in styles {
    (name, date) = (names[at], "3 March 2026 09:1{at}")
    inner = match style {
      :sentence => "On {date}, {name} wrote:\n> One{at}.\n"
      :byline => "From: {name}\nDate: {date}\n> One{at}.\n"
      :outlook => "From: {name}\nSent: {date}\n\nOne{at}.\n"
    }

    rest = if style == :outlook { "Two{at}." } else { "> Two{at}." }
    body.add("Ed wrote:\n{quote("Hi{at}.\n\n{inner}")}\nHm{at}.\n\n{quote(rest)}\n")
    expected.extend(["Ed Hi{at}.", "{name} One{at}.", "Flo Hm{at}.", "{name} Two{at}."])
  }

  said = turns_of(["From: Flo\n\n{body}"]).flat_map(turn => {
    (heading, words) = turn.cut_text(": ")
    (words else "").words().list().map(word => "{heading.cut(',').0} {word}")
  })

  expect said.sorted() == expected.sorted()
}
