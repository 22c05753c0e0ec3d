import ./grouping
import ../testing/helpers { read_emails }
import ./layers
import ./tokens { Tokens }

const claim_text = "The reader takes no lock, so the entry may be freed while it looks at it."

fn messages_of(texts: List<Text>) -> List<Message> {
  emails = read_emails(texts)
  corpus = layers.peel(emails)
  tokens = Tokens(corpus)
  groups = grouping.group(emails, corpus, tokens)
  gather(
    emails,
    corpus,
    tokens.layers_by_authority(corpus),
    groups,
    repeats.find(corpus, tokens, groups),
  ).map(woven => copy woven.message)
}

test "messages come oldest first, with what's known of each one's writer" {
  expect messages_of(["From: Cy Roy\n\nBo wrote:\n> > a\n> >\n> > Thanks,\n> > Cy\n> b\nc"]) == [
    Message { source: :quoted, evidence: Evidence { signed: "Cy Roy" } },
    Message { source: :quoted, evidence: Evidence { credited: ["Bo"] }, parent: 0 },
    Message { source: :pasted, evidence: Evidence { sender: "Cy Roy" }, parent: 1 },
  ]
}

test "a reply follows its parent even if its clock says otherwise" {
  found = messages_of([
    "From: Bo\nDate: 3 Mar 2026 01:00 +0000\n\nOn 3 March 2026 09:14, Ann wrote:\n> a\nb",
  ])
  expect found.map(message => message.source) == [:quoted, :pasted]
}

test "two names for one quotation are both kept" {
  found = messages_of(["Ann wrote:\n> {claim_text}\nc", "Bo wrote:\n> {claim_text}\nd"])
  expect found[0].evidence.credited == ["Ann", "Bo"]
}

test "emails that claim to reply to each other don't make a ring" {
  found = messages_of([
    "From: Ann\nMessage-ID: <1@x>\nIn-Reply-To: <2@x>\n\na",
    "From: Bo\nMessage-ID: <2@x>\nIn-Reply-To: <1@x>\n\nb",
  ])
  expect found.map(message => message.parent) == [none, 0]
}
