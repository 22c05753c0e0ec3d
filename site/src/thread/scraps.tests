// A paste that panicked would be saved, and would blank the page until she started over.
import random
import ../reading/email { FixedRole, LineFix, LineId, Paste }
import ../testing/helpers { reply_body, speakers_of }
import ../writing/reply
import ../writing/transcript
import ./anchors
import ./conversation
import ./thread

// There are few of these, so that they repeat and contradict each other.
const scraps: List<Text> = [
  "",
  "",
  "...",
  "[...]",
  "a > b",
  "-- ",
  "```",
  "He said:",
  "See:",
  "Ann wrote:",
  "From: Ann",
  "Date: today",
  "On 3 March 2026 09:14, Bo wrote:",
  "On 5 March 2026 14:07, Bo wrote:",
  "Sent: today",
  "Subject: [PATCH] x",
  "-- >8 --",
  "BUG: one two three four",
  "Ann wrote:\n> Yes.\nBo wrote:\n> one two three four\nNo.",
  "-----Original Message-----",
  "@@ -1 +1 @@",
  "\tif (a > b) return c(d, e, f, g, h);",
  "\tif (a >> b) return c(d, e, f, g, h);",
  "\t>",
  "\t...",
  "Yes.",
  "one two three four",
  "... one two three four five six seven eight nine ten eleven twelve thirteen and",
  "five six seven eight nine ten eleven twelve > thirteen and so on, and so forth >",
  "nine ten eleven twelve thirteen and so on.",
]

test "any pile of scraps, with any corrections, can be untangled and written out" (seed: u32) {
  var rng = random.new(seed)
  pastes = List.filled_by(1 + rng.below(4), id => {
    var depth = 0
    lines = List.filled_by(1 + rng.below(14), _ => {
      if rng.below(2) == 0 { depth = rng.below(4) }
      "{"> ".repeat(depth)}{scraps[rng.below(scraps.size)]}"
    })

    Paste { id, text: lines.join("\n"), is_file: rng.below(2) == 0 }
  })

  fixes = List.filled_by(rng.below(4), _ => LineFix {
    at: LineId { paste: rng.below(4), email: 0, line: rng.below(10) },
    depth: rng.below(4),
    role: FixedRole.all[rng.below(3)],
  })

  untangled = thread.untangle(email.read_all(pastes, fixes: fixes))
  turns = conversation.arrange(untangled)
  picks = Map.of(turns, turn => (turn.passage, reply.Choice {}))
  expect reply_body(untangled, picks).is_empty() == turns.is_empty()
  expect transcript.write(untangled, speakers_of(untangled), turns).is_empty() == turns.is_empty()
  for at, passage in untangled.passages {
    expect anchors.find_unmoved(untangled, passage.anchor) == at
  }
}
