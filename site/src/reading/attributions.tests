import ./markers

// Gives each line's depth, with the name that it credits, or "+" for the rest of an attribution.
fn outline(body: Str) -> Text {
  var lines = markers.read(body)
  mark(edit lines)
  lines
    .map(line => {
      rest = if line.role == :attribution { "+" } else { "" }
      "{line.depth}{line.credit?.person.label() else rest}"
    })
    .join(" ")
}

test "attributions are found at every depth" {
  expect outline("On 3 March 2026, Ann wrote:\n> Bo writes:\n> > a\n> b\nc") == "0Ann 1Bo 2 1 0"
}

test "a wrapped attribution is put together, even if its end lost its markers" {
  start = "> On Tue, Mar 3, 2026 at 9:14 AM Ann Lee <"
  expect outline("{start}\n> ann@example.org> wrote:\n> > a") == "1Ann Lee 1+ 2"
  expect outline("{start}ann@example.org>\nwrote:\n> > a") == "1Ann Lee 1+ 2"
}

test "a sentence before an attribution isn't taken for its start" {
  expect outline("On 4096 CPUs it's fine.\nAnn <ann@example.org> wrote:\n> a") == "0 0Ann 1"
}

test "a bare name counts only if a quotation follows" {
  expect outline("Ann wrote:\n\n> a") == "0Ann 0 1"
  expect outline("Ann wrote:\na whole new allocator") == "0 0"
}

test "Outlook's header deepens all that follows it" {
  header = "-----Original Message-----\nFrom: Ann\nSent: 3 March 2026 09:14\nSubject: x"
  expect outline("b\n{header}\n\na\n> older") == "0 0Ann 0+ 0+ 0+ 1 1 2"
}

test "Outlook's header inside markers names that same quotation" {
  expect outline("b\n> From: Ann\n> Sent: 3 March 2026 09:14\n>\n> a") == "0 0Ann 0+ 1 1"
}

test "a patch's From line is left alone" {
  expect outline("From: Ann <ann@example.org>\n\nFix it.") == "0 0 0"
}

test "with no markers at all, an attribution below a reply deepens the rest" {
  expect outline("b\nOn 3 March 2026, Ann wrote:\na") == "0 0Ann 1"
  expect outline("b\nOn 3 March 2026, Ann wrote:\n-- \nBo") == "0 0Ann 0 0"
  expect outline("On 3 March 2026, Ann wrote:\nI agree.") == "0Ann 0"
}

test "Outlook's header includes the end of a wrapped subject" {
  expect outline("b\nFrom: Ann\nSubject: {"long ".repeat(12)}\nsubject\n\na") == "0 0Ann 0+ 0+ 1 1"
}
