// A mail program wraps a quoted line, and the rest of it loses its markers.
import ../thread/helpers { turns_of }

const start = "The probe path leaks the clock if the reset line is missing, and the old"
const rest = "boards have no reset line at all, so they leak it at every probe."

pub const from_ann = "From: Ann Lee\n\n{start} {rest}"
pub const from_bo = "From: Bo Chen\n\nAnn Lee wrote:\n> {start}\n{rest}\n\nFine by me."

test "a long spill goes back to its quotation, whichever email was pasted first" {
  expect turns_of(each([from_ann, from_bo], [from_bo, from_ann]))
    == ["Ann Lee: {start} {rest}", "Bo Chen, answering Ann Lee: Fine by me."]
}

test "with no other copy, a long spill is left alone" {
  expect turns_of([from_bo])
    == ["Ann Lee: {start}", "Bo Chen, answering Ann Lee: {rest}\n\nFine by me."]
}
