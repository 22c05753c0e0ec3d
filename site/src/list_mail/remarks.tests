// Reviewers write the same remark under several lines.
import random
import ../testing/emails { remark, two_remarks }
import ../testing/helpers { quote, turns_of }

test "the same remark under two passages is shown under each, with its own answer" {
  expect turns_of([two_remarks]) == [
    "Ann Lee: +    ret = a();",
    "Bo Chen, answering Ann Lee: {remark}",
    "Ann Lee, answering Bo Chen: Will do.",
    "Ann Lee: +    ret = b();",
    "Bo Chen, answering Ann Lee: {remark}",
    "Ann Lee, answering Bo Chen: This one can't.",
  ]
}

test "a remark that's quoted once by itself and once in its place is shown once" {
  paste = """
    From: Ann Lee

    Bo Chen wrote:
    > {remark}

    Will do.

    > Ann Lee wrote:
    > > +    ret = a();
    >
    > {remark}
    """
  turns = turns_of([paste])
  expect turns.count(turn => turn.contains(remark)) == 1
  expect turns.has("Ann Lee, answering Bo Chen: Will do.")
}

table Wording | words: Str {
  short       | "Same here."
  middling    | "This needs a check too."
  usual       | "Please check the return value here, it can fail."
  extended    | "Please check the return value here, it can fail. The old boards do that at every probe."
}

// Bo remarks on a call in Ann's patch, and she answers. The same lines may follow several calls.
data Point { remark: Wording, is_stock_answer: Bool, has_stock_ending: Bool, is_quoted_by_di: Bool }
type Points = List<Point> where 1 <= it.size <= 5

// Which emails are pasted besides Cy's, which quotes all of Ann's.
data Extras { has_bo: Bool, has_ann: Bool, has_di: Bool }

fn Point.code(self, number: Int) -> Text {
  call = "+\tret = call{number}(dev, NULL);"
  if @has_stock_ending { "{call}\n+\tif (ret)\n+\t\tgoto out;" } else { call }
}

fn Point.answer(self, number: Int) -> Text {
  if @is_stock_answer {
    "You are right, I will mend that in the next version."
  } else {
    "Ann{number}."
  }
}

// Each text is quoted, and followed by the words that are paired with it.
fn review(writer: Str, quoted: Str, hour: Int, opening: Str, parts: [(Text, Text)]) -> Text {
  body = parts.map(((above, words)) => "{quote(above)}\n{words}\n\n").join("")
  "From: {writer}\n\n{wrote(quoted, hour)}\n{quote(opening)}{body}"
}

fn wrote(name: Str, hour: Int) -> Text { "On 2 March 2026 {hour}:{hour}, {name} wrote:" }

test "whatever words reviewers repeat, each line has just what was said about it" (
  points: Points,
  extras: Extras,
  seed: u32,
) {
  var by_bo = List<(Text, Text)>(), by_ann = List<(Text, Text)>()
  var by_cy = List<(Text, Text)>(), by_di = List<(Text, Text)>(), expected = List<Text>()
  for number, point in points {
    (code, words, answer) = (point.code(number), point.remark.words, point.answer(number))
    reviewed = "{quote(code)}\n{words}"
    by_bo.push((code, words))
    by_ann.push((reviewed, answer))
    by_cy.push(("{quote(reviewed)}\n{answer}", "Cy{number}."))
    expected.extend([
      "Ann: {code}",
      "Bo, answering Ann: {words}",
      "Ann, answering Bo: {answer}",
      "Cy, answering Ann: Cy{number}.",
    ])

    if extras.has_di and point.is_quoted_by_di {
      by_di.push((reviewed, "Di{number}."))
      expected.push("Di, answering Bo: Di{number}.")
    }
  }

  var pastes: List<Text> = [
    review("Cy", "Ann", 12, "{wrote("Bo", 11)}\n> {wrote("Ann", 10)}", by_cy),
  ]
  if extras.has_bo { pastes.push(review("Bo", "Ann", 10, "", by_bo)) }
  if extras.has_ann {
    pastes.push(review("Ann", "Bo", 11, wrote("Ann", 10), by_ann))
  }

  if not by_di.is_empty() {
    pastes.push("Date: 2 Mar 2026 13:00 +0000\n" + review("Di", "Bo", 11, wrote("Ann", 10), by_di))
  }

  var rng = random.new(seed)
  rng.shuffle(edit pastes)
  expect turns_of(pastes) == expected
}

fn times_shown(texts: List<Text>) -> Int { turns_of(texts).sum(turn => turn.count(remark)) }

fn under(code: Str) -> Text { "> > {code}\n> {remark}\n\nNoted.\n\n" }

test "a remark is folded unless it's always under a passage of its own" {
  (a, b) = (under("+\tret = a();"), under("+\tret = b();"))
  expect times_shown(["{a}{b}"]) == 2
  expect times_shown(["{a}{a}"]) == 1
  expect times_shown(["{a}{under("+\tret = b();\n> > +\tret = a();")}"]) == 1
  expect times_shown(["{a}{b}> {remark}"]) == 1
  expect times_shown(["{a}> > +\tret = b();\n> Also: {remark}"]) == 1
  expect times_shown(["> The manual says:\n> > {remark}\n\nNo.\n\n> It reads:\n> > {remark}"]) == 1
}

test "a remark that its own email has only once is shown once" {
  original = "From: Bo Chen\n\nAnn Lee wrote:\n> +    ret = a();\n> +    ret = b();\n\n{remark}"
  expect times_shown([two_remarks, original]) == 1
}

test "a fuller copy that doesn't show what a remark was under has only one of the two" {
  fuller = "From: Cy\n\nBo Chen wrote:\n> {"And so on. ".repeat(9)}\n>\n> {remark}\n\nAgreed."
  expect times_shown([two_remarks, fuller]) == 2
}

test "remarks are separate even if each has an attribution of its own" {
  long = "{remark} It did on my board."
  turns =
    turns_of(["Bo wrote:\n> > \ta();\n> {long}\n\nOne.\n\nBo wrote:\n> > \tb();\n> {long}\n\nTwo."])
  expect turns.map(turn => "{turn.cut_text(": ").1 else ""}")
    == ["\ta();", long, "One.", "\tb();", long, "Two."]
}

const long_remark = "{remark} The old boards do that at every probe."

test "someone who answers a remark in the same words is shown too" {
  paste = "From: Di\n\nCy wrote:\n> Bo wrote:\n> > > \ta();\n> > {remark}\n> {remark}\n\nFine."
  expect turns_of([paste])[1..3]
    == ["Bo, answering Unattributed: {remark}", "Cy, answering Bo: {remark}"]
}

test "two people who make a long remark about different passages each keep it" {
  from_bo = "From: Bo\n\n> \tret = a();\n\n{long_remark}"
  from_di = "From: Di\n\nCy wrote:\n> > \tret = b();\n>\n> {long_remark}\n\nFine."
  expect turns_of([from_bo, from_di])
      .filter(turn => turn.contains(remark))
      .map(turn => turn[..2])
      .sorted()
    == ["Bo", "Cy"]
}

test "a long remark about the same passage is taken for a copy, whatever its attribution says" {
  from_bo = "From: Bo\n\n> \tret = a();\n\n{long_remark}"
  from_di = "From: Di\n\nCy wrote:\n> > \tret = a();\n>\n> {long_remark}\n\nFine."
  expect times_shown([from_bo, from_di]) == 1
}
