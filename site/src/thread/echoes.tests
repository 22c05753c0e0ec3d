import ./helpers { quote, turns_of }

test "a line that a reviewer typed again with a correction isn't taken for a repeat" {
  (wrong, right) = ("\tpages = (len + off + 1) > SHIFT;", "\tpages = (len + off + 1) >> SHIFT;")
  expect turns_of(["From: Cy\n\nBo wrote:\n> Ann wrote:\n> > {wrong}\n>\n> {right}\n\nYes."])
    == ["Ann: {wrong}", "Bo, answering Ann: {right}", "Cy, answering Bo: Yes."]
}

test "someone who says it back in the same words is shown, with the answer to them" {
  words = "Please check the return value here, it can fail."
  expect turns_of(["From: Cy\n\nBo wrote:\n> Ann wrote:\n> > {words}\n>\n> {words}\n\nYes."])
    == ["Ann: {words}", "Bo, answering Ann: {words}", "Cy, answering Bo: Yes."]
}
