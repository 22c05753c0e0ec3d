import ../testing/helpers { quote, turns_of }

test "a line that a reviewer typed again with a correction isn't taken for a repeat" {
  (wrong, right) = ("\tpages = (len + off + 1) > SHIFT;", "\tpages = (len + off + 1) >> SHIFT;")
  expect turns_of(["From: Cy\n\nBo wrote:\n> Ann wrote:\n> > {wrong}\n>\n> {right}\n\nYes."])
    == ["Ann: {wrong}", "Bo, answering Ann: {right}", "Cy, answering Bo: Yes."]
}

test "someone who says it back in the same words is shown, with the answer to them" {
  words = "Please check the return value here, it can fail."
  expect turns_of(["From: Cy\n\nBo wrote:\n> Ann wrote:\n> > {words}\n>\n> {words}\n\nYes."])
    == ["Ann: {words}", "Bo, answering Ann: {words}", "Cy, answering Bo: Yes."]
}

const by_ann = "\tif (len > max)\n\treturn shrink(dev, buf, at, old, new, id, flags, len, max);"

table Correction | text: Str {
  indent         | "\tif (len > max)\n\t\treturn shrink(dev, buf, at, old, new, id, flags, len, max);"
  spaces         | "\tif (len > max)\n\treturn shrink(dev, buf, at, old, new, id, flags, len,  max);"
  doubled_sign   | "\tif (len >> max)\n\treturn shrink(dev, buf, at, old, new, id, flags, len, max);"
  added_sign     | "\tif (len > max)\n\treturn shrink(dev, buf, at, old, new, id, flags, len, > max);"
}

// What's between Ann's lines and Bo's, in Cy's email.
type Between = nothing | words_of_cy | more_of_ann

test "whatever a reviewer corrected, both versions are shown exactly, each as its writer's" (
  correction: Correction,
  between: Between,
  has_ann: Bool,
  has_bo: Bool,
) {
  more = if between == :more_of_ann { "\n\nThat is all." } else { "" }
  above = "Ann wrote:\n{quote(by_ann + more)}"
  remark = if between == :words_of_cy { "\nOdd.\n\n" } else { "" }
  var pastes: List<Text> = ["From: Cy\n\nBo wrote:\n{quote(above)}{remark}{quote(correction.text)}"]
  if has_ann { pastes.push("From: Ann\n\n{by_ann}{more}") }
  if has_bo { pastes.push("From: Bo\n\n{above}\n{correction.text}") }
  expect turns_of(pastes)
      .filter(turn => not turn.starts_with("Cy"))
      .map(turn => turn.replace(", answering Ann", "").replace(", replying to Ann", ""))
    == ["Ann: {by_ann}{more}", "Bo: {correction.text}"]
}

test "code that's quoted again just as it was is still shown once" {
  paste =
    "From: Cy\n\nBo wrote:\n> Ann wrote:\n{quote(quote(by_ann))}> Odd.\n\nYes.\n\n{quote(by_ann)}"
  expect turns_of([paste]).count(turn => turn.contains("shrink")) == 1
}
