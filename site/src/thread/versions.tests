// Ann sends a patch twice, and Bo's review quotes the version that she has since mended.
import ./helpers { quote, turns_of }

const sentence = "Scale the size first, so that large requests are refused in time."
const complaint = "That compares, and you want a shift."
const faulty = "+\tn = size > shift;"
const mended = "+\tn = size >> shift;"
const ann_wrote = "On Mon, 2 Mar 2026 10:00:00 +0000, Ann Lee wrote:"
const ann_writes = "Ann Lee <ann@example.org> writes:"

fn patch(line: Str) -> Text {
  "{sentence}\n\n@@ -1,2 +1,3 @@\n \tint n;\n{line}\n \treturn n;"
}

fn from_ann(body: Str, date: Str = "Thu, 5 Mar 2026 14:00:00 +0000") -> Text {
  "From: Ann Lee <ann@example.org>\nDate: {date}\nSubject: [PATCH v2] mm: scale the size\n\n{body}"
}

fn from_bo(quoted: Str, attribution: Str = ann_wrote) -> Text {
  "From: Bo Chen <bo@example.org>\nDate: Mon, 2 Mar 2026 11:00:00 +0000\n"
    + "Subject: Re: [PATCH] mm: scale the size\n\n{attribution}\n{quote(quoted)}\n{complaint}"
}

test "where a time is missing or agrees, a line with another sign is set apart" {
  line = each(faulty, "+\tn = size * shift;", "+\tn = size shift;")
  attribution = each(ann_writes, "On Thu, 5 Mar 2026 14:00:00 +0000, Ann Lee wrote:")
  expect turns_of([from_ann(patch(mended)), from_bo(patch(line), attribution: attribution)]) == [
    "Ann Lee: {patch(mended)}",
    "Bo Chen, answering Ann Lee: {complaint}",
    "Unattributed, quoted as Ann Lee: {line}",
  ]
}

test "where a time is missing, a line with another indent is folded" {
  respaced = patch(mended.replace("\t", "        "))
  expect turns_of([from_ann(patch(mended)), from_bo(respaced, attribution: ann_writes)])
    == ["Ann Lee: {patch(mended)}", "Bo Chen, answering Ann Lee: {complaint}"]
}

test "a sign tells which of two pasted versions a quotation with no time is from" {
  first = from_ann(patch(faulty), date: "Mon, 2 Mar 2026 10:00:00 +0000")
  (second, review) = (from_ann(patch(mended)), from_bo(patch(faulty), attribution: ann_writes))
  expect turns_of(each([first, second, review], [second, first, review])) == [
    "Ann Lee: {patch(faulty)}",
    "Bo Chen, answering Ann Lee: {complaint}",
    "Ann Lee: {patch(mended)}",
  ]
}
