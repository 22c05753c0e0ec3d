// An attribution's time isn't always the one in the header.
import ./helpers { turns_of }

const from_ann = "From: Ann\nDate: 3 Mar 2026 10:00:58 +0000\n\nIt leaks. Should we fix it now?"
const answered: List<Text> = ["Ann: It leaks. Should we fix it now?", "Bo, answering Ann: Yes."]

fn reply_at(time: Str) -> Text {
  "From: Bo\n\nOn 3 March 2026 {time}, Ann wrote:\n> Should we fix it now?\n\nYes."
}

test "a quotation is shown once though its attribution gives the minute that it arrived" {
  expect turns_of([from_ann, reply_at("10:01")]) == answered
}

test "two emails that someone sent an hour apart are two messages" {
  pastes = ["11:07", "12:07"].map(time => "From: Bo\nDate: 3 Mar 2026 {time} +0000\n\nApplied.")
  expect turns_of(pastes) == ["Bo: Applied.", "Bo: Applied."]
}
