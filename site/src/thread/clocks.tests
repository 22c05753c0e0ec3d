// An attribution's time isn't always the one in the header.
import ../testing/helpers { turns_of }

const from_ann = "From: Ann\nDate: 3 Mar 2026 10:00:58 +0000\n\nIt leaks. Should we fix it now?"
const answered: List<Text> = ["Ann: It leaks. Should we fix it now?", "Bo, answering Ann: Yes."]

fn reply_at(time: Str) -> Text {
  "From: Bo\n\nOn 3 March 2026 {time}, Ann wrote:\n> Should we fix it now?\n\nYes."
}

test "a quotation is shown once though its attribution gives the minute that it arrived" {
  expect turns_of([from_ann, reply_at("10:01")]) == answered
}

test "two emails that someone sent an hour apart are two messages" {
  pastes = ["11:07", "12:07"].map(time => "From: Bo\nDate: 3 Mar 2026 {time} +0000\n\nApplied.")
  expect turns_of(pastes) == ["Bo: Applied.", "Bo: Applied."]
}

// Zones are a whole number of quarter hours from UTC.
type Quarters = Int where -36 <= it <= 52
type Delay = Int where 0 <= it <= 3

fn clock(minutes: Int) -> Text { "{(minutes / 60).zero_pad(2)}:{(minutes % 60).zero_pad(2)}" }

test "wherever the quoter lives, and if the email took minutes to arrive, it's shown once" (
  zone: Quarters,
  delay: Delay,
) {
  expect turns_of([from_ann, reply_at(clock(10 * 60 + zone * 15 + delay))]) == answered
}

type HalfHours = Int where 0 <= it <= 8

test "times that give their zones are one message's just if they're the same moment" (
  zone: HalfHours,
  later: HalfHours,
) {
  second = "{clock(10 * 60 + (zone + later) * 30)} +{clock(zone * 30).replace(":", "")}"
  turns = turns_of([
    "On 3 Mar 2026 10:00 +0000, Ann wrote:\n> One.",
    "On 3 Mar 2026 {second}, Ann wrote:\n> Two.",
  ])
  expect turns.size == if later == 0 { 1 } else { 2 }
}
