// An attribution is set aside, so it mustn't take anyone's words with it.
import ../thread/helpers { turns_of }

const ann_wrote = "On Tue, 3 Mar 2026 10:00:00 +0000, Ann Lee wrote:"

test "a tag directly above an attribution is kept, and doesn't take the quotation" {
  tag = "Reviewed-by: Bo Chen <bo@example.org>"
  expect turns_of(["From: Bo Chen <bo@example.org>\n\n{tag}\n{ann_wrote}\n> It leaks."])
    == ["Ann Lee: It leaks.", "Bo Chen, replying to Ann Lee: {tag}"]
}

test "a sentence that mentions an address isn't an attribution" {
  sentence = "Ann <ann@example.org> is wrong about this, since the driver writes:"
  expect turns_of(["From: Bo\n\nHi.\n\n{sentence}\n\n\tfoo(1);"])
    == ["Bo: Hi.\n\n{sentence}\n\n\tfoo(1);"]
}
