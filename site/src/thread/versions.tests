// Ann sends a patch twice, and Bo's review quotes the version that she has since mended.
import random
import ../testing/emails { ann_wrote, bo_header }
import ../testing/helpers { quote, thread_of, turns_of }

const sentence = "Scale the size first, so that large requests are refused in time."
const complaint = "That compares, and you want a shift."
const faulty = "+\tn = size > shift;"
const mended = "+\tn = size >> shift;"
const ann_writes = "Ann Lee <ann@example.org> writes:"

fn patch(line: Str) -> Text {
  "{sentence}\n\n@@ -1,2 +1,3 @@\n \tint n;\n{line}\n \treturn n;"
}

fn posting_of(body: Str, date: Str = "Thu, 5 Mar 2026 14:00:00 +0000") -> Text {
  "From: Ann Lee <ann@example.org>\nDate: {date}\nSubject: [PATCH v2] mm: scale the size\n\n{body}"
}

fn review_of(quoted: Str, attribution: Str = ann_wrote) -> Text {
  bo_header
    + "Subject: Re: [PATCH] mm: scale the size\n\n{attribution}\n{quote(quoted)}\n{complaint}"
}

test "two versions are two messages, and the answer is under the one that was quoted" {
  (old_line, new_line) = each(
    (faulty, mended),
    ("+\tn = size * shift;", "+\tn = size / shift;"),
    ("+\t\tn = size >> shift;", mended),
    ("{mended} ", mended),
    ("+\tif (n)", "+\tif (n) \{"),
  )
  (second, review) = (posting_of(patch(new_line)), review_of(patch(old_line)))
  expect turns_of(each([second, review], [review, second])) == [
    "Ann Lee: {patch(old_line)}",
    "Bo Chen, answering Ann Lee: {complaint}",
    "Ann Lee: {patch(new_line)}",
  ]
}

test "a line that was only trimmed doesn't differ" {
  whole = patch("{mended} ")
  quoted = each(
    whole.replace(" \tint n;\n", ""),
    whole.replace("{mended} \n", ""),
    whole.replace(" \tint n;", "[...]"),
    whole.replace("shift; ", "[...]"),
    patch(mended),
  )
  turns = turns_of([posting_of(whole), review_of(quoted)])
  expect turns == ["Ann Lee: {whole}", "Bo Chen, answering Ann Lee: {complaint}"]
}

test "two quotations that were trimmed to different lines are one message, whatever their times" {
  (one, other) = each(("@@ -1,2 +1,3 @@\n", " \treturn n;"), ("\n{mended}", "\n \treturn n;"))
  later = ann_wrote.replace("Mon, 2", "Thu, 5")
  turns = turns_of([
    review_of(patch(mended).replace(one, "")),
    "From: Cy\n\n{later}\n{quote(patch(mended).replace(other, ""))}",
  ])
  expect turns.count(turn => turn.contains(sentence)) == 1
}

test "a line doesn't differ for being code in one copy and prose in the other" {
  turns =
    turns_of([posting_of("{sentence}\n\nmake clean"), review_of("{sentence}\n\n\tmake clean")])
  expect turns.size == 2
}

test "a version that has two lines the other way round is another message" {
  swapped = patch(mended).replace(" \tint n;\n{mended}", "{mended}\n \tint n;")
  expect turns_of([posting_of(patch(mended)), review_of(swapped)])[0] == "Ann Lee: {swapped}"
}

test "a line's indent counts though both versions have that line elsewhere" {
  (first, second) = (patch("+\t}\n+\tf();\n+\t}"), patch("+\t\t}\n+\tf();\n+\t}"))
  quoted = first.cut_text("\n+\tf();").0
  expect turns_of([posting_of(second), review_of(quoted)])
    == ["Ann Lee: {quoted}", "Bo Chen, answering Ann Lee: {complaint}", "Ann Lee: {second}"]
}

test "the next version still puts back a wrapped line of the first" {
  rest = "and the old boards stop failing at every probe that they make."
  [first, second] = [faulty, mended].map(line => patch(line).replace("time.", "time {rest}"))
    else panic("there are two")
  review = review_of(first).replace(" {rest}", "\n{rest}")
  expect turns_of([posting_of(second), review])
    == ["Ann Lee: {first}", "Bo Chen, answering Ann Lee: {complaint}", "Ann Lee: {second}"]
}

test "two quotations differ in a line though one's reviewer broke in just above it" {
  later = ann_wrote.replace("Mon, 2", "Thu, 5")
  from_cy = "From: Cy\n\n{later}\n{quote(patch("+\tspin_lock();").trim_suffix(" \treturn n;"))}"
  review = review_of(patch("+\tmutex_lock();")).replace("int n;\n", "int n;\n\nUse size_t.\n\n")
  expect turns_of([review, from_cy]).count(turn => turn.contains(sentence)) == 2
}

test "a version that was sent as a reply to the first keeps the lines that both have" {
  (start, end) = ("{sentence}\n\n@@ -1,2 +1,3 @@\n \tint n;", "{mended}\n \treturn n;")
  by_bo = "Bo Chen wrote:\n{quote("{ann_wrote}\n{quote(patch(faulty))}\n{complaint}")}"
  paste = "From: Cy\n\nOn Thu, 5 Mar 2026 14:00:00 +0000, Ann Lee wrote:\n"
    + "{quote("{by_bo}\n{start}")}\nUse size_t.\n\n{quote(end)}"
  expect turns_of([paste]) == [
    "Ann Lee: {patch(faulty)}",
    "Bo Chen, answering Ann Lee: {complaint}",
    "Ann Lee, answering Bo Chen: {start}",
    "Cy, answering Ann Lee: Use size_t.",
    "Ann Lee, still to Bo Chen: {end}",
  ]
}

// Ann changes one line of her patch.
table Change | before: Str        | after: Str {
  sign       | "+\tn = a > b;"    | "+\tn = a >> b;"
  operator   | "+\tn = a * b;"    | "+\tn = a / b;"
  indent     | "+\t\tn = a + b;"  | "+\tn = a + b;"
  spacing    | "+\tn = a  + b;"   | "+\tn = a + b;"
  brace      | "+\t\t}"           | "+\t}"
  number     | "+\tn = 1;"        | "+\tn = 2;"
  call       | "+\tmutex_lock();" | "+\tspin_lock();"
}

type Position = Int where 0 <= it <= 5
data Review { is_of_second: Bool, answered: Position, keeps_rest: Bool }
type Reviews = List<Review> where 2 <= it.size <= 4

test "whoever reviews either version, each answer is under the very line that its writer quoted" (
  change: Change,
  changed: Position,
  reviews: Reviews,
  is_first_pasted: Bool,
  is_second_pasted: Bool,
  seed: u32,
) {
  dates: List<Text> = ["Mon, 2 Mar 2026 10:00:00 +0000", "Thu, 5 Mar 2026 14:00:00 +0000"]
  code = [change.before, change.after].map(line => {
    List.filled_by(6, at => if at == changed { "{line}" } else { "+\tstep{at}(dev);" })
  })

  opening = "{sentence}\n\n@@ -1,0 +1,6 @@\n"
  var pastes = List<Text>(), rng = random.new(seed)
  for version, is_pasted in [is_first_pasted, is_second_pasted] {
    if is_pasted {
      pastes.push(posting_of(opening + code[version].join("\n"), date: dates[version]))
    }
  }

  for number, review in reviews {
    version = Int(review.is_of_second)
    above = opening + code[version][..=review.answered].join("\n")
    below = if review.keeps_rest { code[version][review.answered + 1..].join("\n") } else { "" }
    attribution = "On {dates[version]}, Ann Lee wrote:"
    pastes.push("From: Bo\n\n{attribution}\n{quote(above)}\nRemark{number}.\n\n{quote(below)}")
  }

  rng.shuffle(edit pastes)
  untangled = thread_of(pastes)
  expect untangled.messages.all(message => message.source != :altered)
  for number, review in reviews {
    version = Int(review.is_of_second)
    remark = untangled.passages.first_where(each => each.words[0].text == "Remark{number}.")
    some(:answers(passage)) = remark?.link else panic("a remark isn't linked")
    expect untangled.passages[passage].words.last()?.text == code[version][review.answered]

    // The message that's answered has no line of the other version, if the review shows which it
    // is.
    shown = untangled.passages
      .filter(each => each.message == untangled.passages[passage].message)
      .flat_map(each => each.words.map(word => copy word.text))
    if review.keeps_rest or review.answered >= changed {
      expect shown.has(code[version][changed]) and not shown.has(code[1 - version][changed])
    }
  }
}

test "where a time is missing or agrees, a line with another sign is set apart" {
  line = each(faulty, "+\tn = size * shift;", "+\tn = size shift;")
  attribution = each(ann_writes, "On Thu, 5 Mar 2026 14:00:00 +0000, Ann Lee wrote:")
  expect turns_of([posting_of(patch(mended)), review_of(patch(line), attribution: attribution)])
    == [
      "Ann Lee: {patch(mended)}",
      "Bo Chen, answering Ann Lee: {complaint}",
      "Unattributed, quoted as Ann Lee: {line}",
    ]
}

test "where a time is missing, a line with another indent is folded" {
  respaced = patch(mended.replace("\t", "        "))
  expect turns_of([posting_of(patch(mended)), review_of(respaced, attribution: ann_writes)])
    == ["Ann Lee: {patch(mended)}", "Bo Chen, answering Ann Lee: {complaint}"]
}

test "a sign tells which of two pasted versions a quotation with no time is from" {
  first = posting_of(patch(faulty), date: "Mon, 2 Mar 2026 10:00:00 +0000")
  (second, review) = (posting_of(patch(mended)), review_of(patch(faulty), attribution: ann_writes))
  expect turns_of(each([first, second, review], [second, first, review])) == [
    "Ann Lee: {patch(faulty)}",
    "Bo Chen, answering Ann Lee: {complaint}",
    "Ann Lee: {patch(mended)}",
  ]
}
