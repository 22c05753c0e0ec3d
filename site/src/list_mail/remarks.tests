// Reviewers write the same remark under several lines.
import ../thread/helpers { turns_of }

const remark = "Please check the return value here, it can fail."

pub const two_remarks = """
  From: Ann Lee

  Bo Chen wrote:
  > Ann Lee wrote:
  > > +    ret = a();
  >
  > {remark}

  Will do.

  > > +    ret = b();
  >
  > {remark}

  This one can't.
  """

test "the same remark under two passages is shown under each, with its own answer" {
  expect turns_of([two_remarks]) == [
    "Ann Lee: +    ret = a();",
    "Bo Chen, answering Ann Lee: {remark}",
    "Ann Lee, answering Bo Chen: Will do.",
    "Ann Lee: +    ret = b();",
    "Bo Chen, answering Ann Lee: {remark}",
    "Ann Lee, answering Bo Chen: This one can't.",
  ]
}

test "a remark that's quoted once by itself and once in its place is shown once" {
  paste = """
    From: Ann Lee

    Bo Chen wrote:
    > {remark}

    Will do.

    > Ann Lee wrote:
    > > +    ret = a();
    >
    > {remark}
    """
  turns = turns_of([paste])
  expect turns.count(turn => turn.contains(remark)) == 1
  expect turns.has("Ann Lee, answering Bo Chen: Will do.")
}
